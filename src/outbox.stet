// What a client has yet to be sent, and the three limits on how far behind it may fall.
//
// Each byte is of one of three kinds. *Talk* is there because rivals spoke. All else is *news* when
// it's added, and becomes *answered* once the client's next line has been answered.

// More news than this disconnects the client. Talk doesn't count, or a rival could fill the outbox
// and let the game's news overflow it. Nor does what's answered, which the last limit bounds.
const max_news = 128 << 10

// A remark that would go beyond this is left out, since talk may never cost a connection.
const max_news_and_talk = 128 << 10

// Beyond this, the client's next line waits until it reads. Talk doesn't count, or a rival could
// make that line late.
const max_news_and_answered = 128 << 10

pub type Outbox {
  pub readonly text: Text = "",
  pub readonly is_last: Bool = false,  // The connection ends after this text.
  news_size: Size = 0,
  answered_size: Size = 0,
  talk_size: Size = 0,
  has_missed_talk: Bool = false,
}
  claim @text.size == @news_size + @answered_size + @talk_size

pub fn Outbox.new() -> Outbox { Outbox {} }

// `text` is one or more lines, with no final newline.
pub fn Outbox.add_news(edit self, text: Str) {
  claim @is_last == (old @is_last or old @news_size + text.size > max_news)

  if @is_last { return }
  @is_last = @news_size + text.size > max_news
  line = if @is_last { "You fell too far behind." } else { text }
  add_line(edit @text, edit @news_size, line)
}

pub fn Outbox.add_talk(edit self, text: Str) {
  claim @is_last == old @is_last and @news_size == old @news_size
  claim @has_room_for_answer() == (old self).has_room_for_answer()
  claim if not @is_last and @news_size + old @talk_size + text.size <= max_news_and_talk {
    @text.bytes == old @text.bytes + text.bytes + ['\n']
  }

  fits = @news_size + @talk_size + text.size <= max_news_and_talk
  if @is_last or (@has_missed_talk and not fits) { return }
  if not fits { @has_missed_talk = true }
  line = if fits { text } else { "You're too far behind, and have missed some remarks." }
  add_line(edit @text, edit @talk_size, line)
}

fn add_line(edit text: Text, edit size_of_kind: Size, line: Str) {
  text.add(line)
  text.push('\n')
  size_of_kind += line.size + 1
}

pub fn Outbox.has_room_for_answer(self) -> Bool {
  @news_size + @answered_size <= max_news_and_answered
}

// A line's answer then takes none of the room for news or talk.
pub fn Outbox.finish_answer(edit self) {
  @answered_size += @news_size
  @news_size = 0
}

pub fn Outbox.close(edit self) { @is_last = true }

pub fn Outbox.has_talk(self) -> Bool { @talk_size > 0 }

// Returns all that's waiting. An outbox that has closed stays closed.
pub fn Outbox.take_all(edit self) -> Outbox { replace(edit self, Outbox { is_last: @is_last }) }
