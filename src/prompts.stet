// Tells a player where things stand, and what they have to decide. screens.stet draws the game.
part of room

pub fn Room.listing(self) -> Text { "Game {@number}: {@names().join(", ")}" }

fn Room.look(edit self, station: Int) { @tell(station, "{@heading(station)}\n{@prompt(station)}") }

fn Room.prompt_everyone(edit self) {
  for station in 0..@seats.size { @tell(station, @prompt(station)) }
}

fn Room.heading(self, station: Int) -> Text {
  title = "{@listing()}. You are {@seats[station].name}."
  if @game is some(play) and not @is_over() {
    "{title}\n{screens.briefing(play, @names())}"
  } else {
    title
  }
}

// This, the reply to `plan` and a rehearsal are all that show a plan before it airs.
fn Room.prompt(self, station: Int) -> Text {
  play = @game else return "Rivals can `{@invitation()}`, or you can add a `bot`. Then `start`."
  plan = screens.own_plan(play, station)
  if play.has_decided(station) {
    if plan is some(own) { "{own}\n{@waiting_for()}" } else { @waiting_for() }
  } else {
    choices = screens.prompt(play, @names(), station)
    if plan is some(own) { "{choices}\n{own}" } else { choices }
  }
}

// This is all that shows the code.
fn Room.invitation(self) -> Text {
  if @code is some(code) { "join {@number} NAME {code}" } else { "join {@number} NAME" }
}

fn Room.show_plan(edit self, station: Int) {
  if @game is some(play) and screens.own_plan(play, station) is some(text) { @tell(station, text) }
}

fn Room.waiting_for(self) -> Text {
  "Waiting for {@awaited().map(rival => @seats[rival].name).join(", ")}."
}
