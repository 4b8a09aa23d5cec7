// A slow, plain float, written from README.md and NOTES.md, for tests to compare the real one with.
// It shares the game's types but none of its code, and it's told what was dealt.
import ./book { Echo, Entry, Section, Tally }
import ./letter { DrummerId, Notice }
import ./parade { Refusal }
import ./phrase { Phrase }
import ./place { Place, Side }
import ./roll_call { RollCall, Status }
import ./route { Progress }
import ./street { Clue, Street, Topic }
import ./stretch { Outcome, Part, Play, View }

const places: List<Place> = [:crane, :carp, :fox, :hare, :turtle]

const book_order: List<(Topic, List<Clue>)> = [
  (:slope, [:slope(:uphill), :slope(:level), :slope(:downhill)]),
  (:turn, [:turn(:left), :turn(:right)]),
  (:tilt, [:tilt(-2), :tilt(-1), :tilt(0), :tilt(1), :tilt(2)]),
  (:wind, [:wind(Side.left), :wind(none), :wind(Side.right)]),
  (:crowd, [:crowd(Side.left), :crowd(none), :crowd(Side.right)]),
]

pub data Deal { street: Street, topics: List<Topic> }

pub type Model {
  pub readonly crew: List<DrummerId> = [],
  pub readonly progress: Progress = Progress { corner: 0, lanterns: 40 },
  street: Street? = none,  // This is none while the float rests.
  parts: List<Part> = [],
  plays: List<Play> = [],
  gone: Set<DrummerId> = Set(),  // They left during this stretch.
  apprenticed: List<Place> = [],
  history: List<(Clue, Entry)> = [],  // All that was ever entered in the book, oldest first.
  unread: Map<DrummerId, List<Notice>> = Map(),
}

pub fn Model.new() -> Model { Model {} }

pub fn Model.is_aboard(self, drummer: DrummerId) -> Bool {
  @crew.has(drummer) and not @gone.has(drummer)
}

pub fn Model.take_unread(edit self, drummer: DrummerId) -> List<Notice> {
  @unread.swap_remove(drummer) else []
}

pub fn Model.join(edit self, drummer: DrummerId) {
  if @crew.size == 5 and @street is not none { fail Refusal.full_and_moving }
  if @crew.size == 5 { fail Refusal.float_is_full }
  if @street is none {
    @tell_crew(:joined(places[@crew.size]))
    @tell_crew(:resting(@crew.size + 1, @progress))
  }

  @crew.push(drummer)
  @look(drummer)
}

pub fn Model.leave(edit self, drummer: DrummerId) {
  if @street is not none and Int(@place_of(drummer)) < @parts.size {
    @gone.add(drummer)
    return @let_apprentices_play()
  }

  @climb_down(drummer)
  if @street is none { @tell_crew(:resting(@crew.size, @progress)) }
}

fn Model.climb_down(edit self, drummer: DrummerId) {
  place = @place_of(drummer)
  last = @crew.pop() else panic("they're aboard")
  if last != drummer { @crew[Int(place)] = last }
  if @street is none {
    @tell_crew(:left(place))
    if last != drummer { @tell_crew(:moved(places[@crew.size], place)) }
  }

  if last != drummer { @tell(last, :seated(place)) }
}

pub fn Model.look(edit self, drummer: DrummerId) {
  @tell(drummer, :seated(@place_of(drummer)))
  if @street is none { return @tell(drummer, :resting(@crew.size, @progress)) }
  @brief(drummer)
  var heard = List<Play>()
  for play in copy @plays {
    heard.push(play)
    @tell(drummer, :played(heard, @echo(heard.size - 1)))
  }

  @prompt(drummer)
}

pub fn Model.read_book(edit self, drummer: DrummerId, wanted: Topic?) {
  var sections = List<Section>()
  for (topic, clues) in book_order {
    if wanted is not none and wanted != topic { continue }
    for clue in clues {
      entries = @latest(clue, if wanted is none { 3 } else { 6 })
      if entries.size > 0 { sections.push(Section { clue, entries }) }
    }
  }

  @tell(
    drummer,
    if wanted is some(topic) { :book_page(topic, sections) } else { :book_summary(sections) },
  )
}

pub fn Model.call_roll(edit self, drummer: DrummerId) {
  reader = @place_of(drummer)
  var statuses = List<Status>()
  for at, member in @crew {
    if @street is none {
      first = if @progress.corner == 8 { 0 } else { @progress.corner }
      turn = (at - first).floor_mod(@crew.size)
      statuses.push(if @crew.size < 3 { :waiting } else { :would_play(turn) })
    } else if @plays.any(play => play.place == places[at]) {
      statuses.push(:has_played)
    } else if @whose_turn() == member {
      statuses.push(:is_playing)
    } else if @view(member) is not none {
      statuses.push(:still_to_play)
    } else if at <= Int(reader) {
      statuses.push(:watching)
    }
  }

  @tell(drummer, :roll_call(RollCall { reader, statuses, is_moving: @street is not none }))
}

fn Model.latest(self, clue: Clue, count: Int) -> List<Entry> {
  @history.filter(each => each.0 == clue).map(each => each.1).last_items(count).reversed()
}

// What everyone is reminded of with the stretch's phrase number `at`, counting from 0.
fn Model.echo(self, at: Int) -> Echo? {
  if at == @parts.size - 1 { return none }
  (topic, clues) = book_order[Int(@parts[at].topic)]
  phrase = @plays[at].phrase
  runs = clues.map(clue => @latest(clue, 6).map(entry => shared_run(entry.phrase, phrase)))
  longest = try runs.join([]).max()
  if longest == 0 { return none }

  var tallies = List<Tally>()
  for count in reverse 1..=6 {
    for position, clue in clues {
      if runs[position].count(run => run == longest) == count {
        tallies.push(Tally { clue, count })
      }
    }
  }

  Echo { topic, opening: Phrase { strokes: copy phrase.strokes[..longest] }, tallies }
}

fn shared_run(a: Phrase, b: Phrase) -> Int {
  var run = 0
  while run < a.strokes.size and a.strokes.get(run) == b.strokes.get(run) { run += 1 }
  run
}

pub fn Model.go(edit self, deal: fn() -> Deal) {
  if @street is not none { fail Refusal.already_moving }
  if @crew.size < 3 { fail Refusal.too_few }
  if @progress.corner == 8 { @progress = Progress { corner: 0, lanterns: 40 } }

  dealt = deal()
  @street = dealt.street
  @plays = []
  @apprenticed = []
  @parts = List.filled_by(@crew.size, at => Part {
    place: places[(@progress.corner + at) % @crew.size],
    topic: dealt.topics[at],
  })

  for drummer in copy @crew {
    @brief(drummer)
    @prompt(drummer)
  }
}

pub fn Model.play(edit self, drummer: DrummerId, phrase: Phrase) {
  if @street is none { fail Refusal.not_moving }
  if @whose_turn() != drummer { fail Refusal.out_of_turn }
  @sound(drummer, phrase)
  @let_apprentices_play()
}

fn Model.let_apprentices_play(edit self) {
  while @whose_turn() is some(drummer) and @gone.has(drummer) {
    @apprenticed.push(@place_of(drummer))
    @sound(drummer, Phrase { strokes: [:ka] })
  }
}

fn Model.sound(edit self, drummer: DrummerId, phrase: Phrase) {
  street = @street else panic("it's someone's turn")
  @plays.push(Play { place: @place_of(drummer), phrase })
  @tell_crew(:played(@plays, @echo(@plays.size - 1)))
  if @plays.size < @parts.size {
    for each in copy @crew { @prompt(each) }
    return
  }

  lean = lean_of(street, @plays)
  entered_before = @history.size
  for at, play in copy @plays {
    if at == @plays.size - 1 or @apprenticed.has(play.place) { continue }
    view = @view(@crew[Int(play.place)]) else panic("they played")
    entry = Entry { phrase: play.phrase, place: play.place, was_upright: lean.abs() <= 1 }
    @history.push((view.clue, entry))
  }

  before = @progress
  lost = min(max(lean.abs() - 1, 0), before.lanterns)
  @progress = Progress { corner: before.corner + 1, lanterns: before.lanterns - lost }
  @street = none
  outcome = Outcome { street, parts: @parts, plays: @plays, lean, apprenticed: @apprenticed }
  @tell_crew(:turned(outcome, before, @progress, entered_before == 0 and @history.size > 0))
  for at in @parts.size..@crew.size { @tell_crew(:joined(places[at])) }
  for leaver in @crew.filter(each => @gone.has(each)).reversed() { @climb_down(leaver) }
  @gone = Set()
  @tell_crew(:resting(@crew.size, @progress))
}

pub fn Model.whose_turn(self) -> DrummerId? {
  if @street is none { none } else { @crew[Int(@parts[@plays.size].place)] }
}

fn lean_of(street: Street, plays: [Play]) -> Int {
  swing = [1, 3, 5][Int(street.slope)]
  var lean = street.tilt + if street.turn is :left { swing } else { -swing }
  for shove in [street.wind, street.crowd] {
    if shove is some(side) {
      lean += if side is :left { -2 } else { 2 }
    }
  }

  for play in plays {
    for stroke in play.phrase.strokes {
      weight = if stroke is :ka { 1 } else if stroke is :doko { 2 } else { 3 }
      lean += if play.place is :carp | :hare { weight } else { -weight }
    }
  }

  lean
}

fn Model.view(self, drummer: DrummerId) -> View? {
  street = try @street
  part = try @parts.first_where(part => part.place == @place_of(drummer))
  clues: List<Clue> = [
    :slope(street.slope),
    :turn(street.turn),
    :tilt(street.tilt),
    :wind(street.wind),
    :crowd(street.crowd),
  ]
  View { place: part.place, clue: clues[Int(part.topic)], parts: @parts, plays: @plays }
}

fn Model.brief(edit self, drummer: DrummerId) {
  @tell(drummer, :set_off(@progress, @parts))
  view = @view(drummer) else return @tell(drummer, :watching)
  count = if @parts[@parts.size - 1].place == view.place { 0 } else { 3 }
  @tell(drummer, :told(view, @latest(view.clue, count).map(entry => entry.phrase)))
}

fn Model.prompt(edit self, drummer: DrummerId) {
  if @whose_turn() == drummer {
    @tell(drummer, :your_turn(@view(drummer) else panic("it's their turn")))
  } else {
    @tell(drummer, :waiting_for(@parts[@plays.size].place))
  }
}

fn Model.place_of(self, drummer: DrummerId) -> Place {
  places[@crew.find(drummer) else panic("they're aboard")]
}

fn Model.tell(edit self, drummer: DrummerId, take notice: Notice) {
  @unread.get_or_insert(drummer, []).push(notice)
}

fn Model.tell_crew(edit self, notice: Notice) {
  for drummer in copy @crew { @tell(drummer, notice) }
}
