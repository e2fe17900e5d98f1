// A law says nothing about a call that panics, so these show that its calls can return.
import ./src/changes { Span }
import ./src/mirror { lay_out }

expect times_passed_on(1, [2, 0, 1, 2], 3) == 2

test "changes reach one reader, and the whole region reaches another" {
  regions = lay_out([2, 3])
  var sender = Mirror.new(regions), first = Mirror.new(regions), second = Mirror.new(regions)
  var written = Changes.new(3), unsent = Changes.new(3)
  written.mark(Span { start: 1, end: 2 })
  sender.publish(1, [0, 7, 0], written, edit unsent)
  send_changes(sender, 1, edit unsent, edit first)
  send_region(first, 1, edit second)
  expect second.bytes == [0, 0, 0, 7, 0]

  var join = Join.new(2, 0), third = Mirror.new(regions)
  send_region_to_joiner(second, 1, edit join, edit third)
  expect third == second
}

test "an update that has lost a word arrives when it's sent again" {
  var outbox = Outbox.new(1, 3), inbox = Inbox.new(2)
  update = List.filled_by(40, at => u8(at))
  outbox.load((edit bytes) => bytes.extend(update))
  expect send_in_frames(edit outbox, edit inbox, [each(0..8)]).messages.is_empty()
  outbox.restart()
  expect send_in_frames(edit outbox, edit inbox, []).messages == [update]
}

test "a replacement reaches a reader, with just the changes or with the whole region" {
  regions = lay_out([2, 30])
  var sender = Mirror.new(regions), reader = Mirror.new(regions)
  var written = Changes.new(30), unsent = Changes.new(30), replacement = Replacement.new(30)
  region = concat([[7], [0; 29]])
  written.mark(Span { start: 0, end: 1 })
  sender.publish(1, region, written, edit unsent)
  replacement.start_over(region, edit unsent)
  extent = each(Extent.all)
  if extent is :whole_region { replacement.widen(region) }
  update = send_replacement(sender, 1, edit replacement, extent, each(1, 100), edit reader)
  expect reader == sender and update.size == if extent is :whole_region { 48 } else { 24 }
}
