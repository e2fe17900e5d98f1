// How the ring passes time, by moving its nodes past the words on the links.
part of mirrorring

// A node can run up to a link's delay ahead of the one before it, as its input is already on that
// link. So the nodes take turns, each getting that far ahead, which lets a turn cover a whole lap.
fn Ring.run_while_busy(edit self, ticks: Int) {
  claim @has_only_delivered(old self)

  var horizon = 0, slowest = 0
  while slowest < ticks and not @is_quiet {
    slowest = horizon + @options.link_delay
    for id in 0..@nodes.size {
      horizon += @options.link_delay
      from = max(horizon - @links.size, 0)
      to = min(horizon, ticks)
      if from < to { @run_node(id, @now + from, to - from) }
    }

    @is_quiet = @nodes.all(node => node?.is_idle() else true) and @are_links_empty()
  }

  @now += min(horizon, ticks)
}

// Each search goes on from the last one's slot. A purge stays in its slot for over a lap, and a
// caller who runs a tick at a time would otherwise pay for the way there in every tick.
fn Ring.are_links_empty(edit self) -> Bool {
  claim result == @links.all(word => word is :idle)

  if @links[@busy_slot..].find_where(word => word is not :idle) is some(ahead) {
    @busy_slot += ahead
  } else {
    @busy_slot = @links[..@busy_slot].find_where(word => word is not :idle) else return true
  }

  false
}

fn Ring.run_node(edit self, id: Size, first_tick: Int, ticks: Size) {
  proved require not @is_quiet

  claim @has_only_delivered(old self)

  first = @slot(id, first_tick)
  edit node = @nodes[id] else return
  before_wrap = min(ticks, @links.size - first)
  node.run_or_wait(edit @links[first..first + before_wrap])
  if before_wrap < ticks { node.run_or_wait(edit @links[..ticks - before_wrap]) }
}

// The slot that a node reads and then writes in a tick. The next node gets to it a link's delay
// later.
fn Ring.slot(self, node: Int, tick: Int) -> Size {
  (tick - node * @options.link_delay).floor_mod(@links.size)
}
