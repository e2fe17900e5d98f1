// Times the simulation on a few loads, and checks that every copy ends up the same.
import mirrorring { Options, Ring }

// In each round, every node changes `width` bytes out of each `stride` in its region.
data Load {
  name: Str,
  nodes: Int,
  region_size: Int,
  width: Int,
  stride: Int,
  rounds: Int,
  options: Options = Options {},
}

fn measure(load: Load) {
  var ring = Ring.new(List.filled(load.nodes, load.region_size), load.options)
  var bytes = List.filled(load.width, u8(0))
  began = Clock.monotonic()
  for round in 0..load.rounds {
    bytes.fill(u8(1 + round % 255))
    for node in 0..load.nodes {
      region = ring.region(node)
      for address in region.start..region.end by load.stride { ring.write(node, address, bytes) }
      ring.publish(node)
    }

    ring.settle()
  }

  elapsed = Clock.monotonic() - began
  var words = 0
  for node in 0..load.nodes {
    if ring.memory(node) != ring.memory(0) { panic("node {node} has a different copy") }
    words += ring.traffic(node).words
  }

  nanoseconds = elapsed.float_seconds() * 1e9 / F64(words * load.nodes)
  Console.print("{load.name}: {elapsed.ms()} ms, {nanoseconds.to_fixed(1)} ns per word per node")
  Console.print("  {ring.now / load.rounds} ticks a round, with a bound of {ring.delay_bound(0)}")
}

fn main() {
  measure(Load {
    name: "a simulator's step",
    nodes: 8,
    region_size: 1024,
    width: 24,
    stride: 64,
    rounds: 20_000,
  })

  measure(Load {
    name: "whole regions",
    nodes: 8,
    region_size: 1 << 20,
    width: 1 << 20,
    stride: 1 << 20,
    rounds: 10,
  })

  measure(Load {
    name: "whole regions, in the longest frames",
    nodes: 8,
    region_size: 1 << 20,
    width: 1 << 20,
    stride: 1 << 20,
    rounds: 10,
    options: Options { link_delay: 64, frame_words: 256, buffer_words: 256 },
  })

  measure(Load {
    name: "a few bytes of large regions",
    nodes: 4,
    region_size: 1 << 24,
    width: 8,
    stride: 1 << 22,
    rounds: 200_000,
  })

  measure(Load {
    name: "the most nodes",
    nodes: 256,
    region_size: 1024,
    width: 1024,
    stride: 1024,
    rounds: 10,
  })
}
