// What a visitor has yet to be sent. Only their own task writes to their socket, so one who reads
// slowly holds up nobody else.

pub const max_outbox_size = 64 << 10

pub type VisitorId = distinct Int

// What a connection does once it has sent the text.
pub type Cue = carry_on | play_show | hang_up

pub data Notice { to: VisitorId, text: Text, cue: Cue = :carry_on }

pub data Outbox { text: Text = "", cue: Cue = :carry_on }

pub fn Outbox.add(edit self, notice: Notice) {
  // A notice is kept whole and in order, or else the visitor is hung up on.
  claim if old @cue is not :hang_up and old @text.size + notice.text.size <= max_outbox_size {
    @text == old @text + notice.text
      and @cue == if notice.cue is :carry_on { old @cue } else { notice.cue }
  } else {
    @cue is :hang_up
  }

  // So the outbox of one who has stopped reading stops growing.
  claim if old @cue is :hang_up { self == old self }

  if @cue is :hang_up { return }
  if @text.size + notice.text.size > max_outbox_size {
    @text.add("! You fell too far behind.\n")
    @cue = :hang_up
    return
  }

  @text.add(notice.text)
  if notice.cue is not :carry_on { @cue = notice.cue }
}
