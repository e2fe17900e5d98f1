test "a frame is passed on once by each other live node, whichever are dead" {
  origin = u8(each(0..5))
  live_set = each(1..32)
  live = List
    .filled_by(10, step => u8((origin + step + 1) % 5))
    .filter(node => (live_set >> node) % 2 == 1)

  var route = Route { origin }, passed_by = List<u8>()
  for node in live {
    route = route.onward(node, 5) else {
      expect passed_by == live[..live.size / 2].filter(other => other != origin)
      return
    }

    passed_by.push(node)
  }

  panic("the frame went around twice")
}

expect Route { origin: 255, reached: 254 }.onward(254, 256) == Route { origin: 255, reached: 255 }
expect Route { origin: 255, reached: 255 }.onward(0, 256) is none
