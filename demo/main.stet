// A driving simulator on four computers. The vehicle model publishes the car's state at each step,
// the motion platform answers with its tilt, and two displays read both. The left display dies
// partway through, with the car's update inside it, and comes back while the others carry on.
import mirrorring { Ring }

const vehicle = 0
const left_display = 1
const platform = 2
const right_display = 3

// Every computer uses the same addresses. The first two are the vehicle's, and the last is the
// platform's.
const position_cm = 0
const speed_cm_per_step = 4
const tilt_degrees = 8
const region_sizes = [8, 0, 4, 0]

const ticks_per_step = 1000

fn step_vehicle(edit ring: Ring) {
  memory = ring.memory(vehicle)
  speed = memory.load_le32(speed_cm_per_step) + 5
  position = memory.load_le32(position_cm) + speed

  // No reader can see the new speed with the old position, since they're published together.
  ring.write(vehicle, speed_cm_per_step, speed.le_bytes())
  ring.write(vehicle, position_cm, position.le_bytes())
  ring.publish(vehicle)
}

fn step_platform(edit ring: Ring) {
  tilt = ring.memory(platform).load_le32(speed_cm_per_step) / 5
  ring.write(platform, tilt_degrees, tilt.le_bytes())
  ring.publish(platform)
}

fn view(ring: Ring, display: Int) -> Text {
  if ring.is_joining(display) { return "joining" }
  if not ring.is_alive(display) { return "dead" }
  memory = ring.memory(display)
  position = memory.load_le32(position_cm)
  speed = memory.load_le32(speed_cm_per_step)
  "at {position} cm, speed {speed}, tilt {memory.load_le32(tilt_degrees)}"
}

fn main() {
  var ring = Ring.new(region_sizes)
  Console.print("the car's state reaches everyone within {ring.delay_bound(vehicle)} ticks")

  for step in 1..=6 {
    step_vehicle(edit ring)
    step_platform(edit ring)
    ring.run(6)
    if step == 3 { ring.kill(left_display) }
    ring.run(ticks_per_step - 6)
    if step == 4 { ring.restart(left_display) }
    Console.print("step {step}: left {view(ring, left_display)}; right {view(ring, right_display)}")
  }
}
