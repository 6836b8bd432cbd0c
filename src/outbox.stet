// What a visitor has yet to be sent. Only their own task writes to their socket, so one who reads
// slowly holds up nobody else.

pub const max_outbox_size = 64 << 10
const too_far_behind = "! You fell too far behind.\n"

pub type VisitorId = distinct Int

// What a connection does once it has sent the text.
pub type Cue = carry_on | play_show | hang_up

pub data Notice { to: VisitorId, text: Text, cue: Cue = :carry_on }

pub data Outbox { text: Text = "", cue: Cue = :carry_on }

pub spec fn Outbox.contents(self) -> ([u8], Cue) { (@text.bytes, @cue) }

// The contents once `owner` has been sent those of the notices that are for them.
pub spec fn Outbox.contents_after(self, owner: VisitorId, notices: [Notice]) -> ([u8], Cue) {
  last = notices.last() else return @contents()
  (text, cue) = @contents_after(owner, notices[..notices.size - 1])
  if last.to != owner or cue is :hang_up { return (text, cue) }
  if text.size + last.text.size > max_outbox_size { return (text + too_far_behind.bytes, :hang_up) }
  (text + last.text.bytes, if last.cue is :carry_on { cue } else { last.cue })
}

pub fn Outbox.add(edit self, notice: Notice) {
  // A notice is kept whole and in order, or else the visitor is hung up on.
  claim if old @cue is not :hang_up and old @text.size + notice.text.size <= max_outbox_size {
    @text == old @text + notice.text
      and @cue == if notice.cue is :carry_on { old @cue } else { notice.cue }
  } else {
    @cue is :hang_up
  }

  // So the outbox of one who has stopped reading stops growing.
  claim if old @cue is :hang_up { self == old self }

  if @cue is :hang_up { return }
  if @text.size + notice.text.size > max_outbox_size {
    @text.add(too_far_behind)
    @cue = :hang_up
    return
  }

  @text.add(notice.text)
  if notice.cue is not :carry_on { @cue = notice.cue }
}
