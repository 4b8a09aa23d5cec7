// All that the server says apart from a float's letters, which narration.stet puts into words.
// Guidance comes first, then refusals, and then goodbyes.
import ./bad_line { BadLine }
import ./parade { Refusal }
import ./phrase { max_strokes }
import ./words

// Guidance tells a player what to do next.

pub const how_to_join: Text =
  "> Type join and a name for your float, the same one as your friends.\n"

pub const welcome: Text = """
  KEEP THE FLOAT UPRIGHT
  It's festival night in Yuragi. Three to five drummers ride the tall float.
  Each of you knows one thing about the street ahead, and can only drum it.
  But every stroke throws weight to your side. Type help for the rules.

  {how_to_join}
  """

pub fn rules(turn_length: Duration) -> Text {
  """
    Reach each corner leaning no more than 1 either way. The lean is the sum of:
      turn   A left turn throws the tower right, and a right turn throws it left:
             {words.swings()}.
      tower  It already leans by up to 2.
      wind   With four drummers or more, it may push 2.
      crowd  With five drummers, it may shove 2.
      drums  Every stroke pushes toward its drummer's side: {words.stroke_weights()}.
    Each drummer is told one thing. In turn, play 1 to {max_strokes} syllables: don doko ka
    A turn lasts {words.duration(turn_length)} at most. Then an apprentice plays ka for you.
    The last drummer can only push one way, so leave them something to push back.
    Each step of lean past 1 costs a lantern, and the parade always goes on.
    At each corner, your float's phrase book notes what was played for each clue.
    It reminds you of your clue's latest phrases, and tells everyone which clues a
    phrase's opening has been used for. That's only history, and may mislead.
      book        shows the latest three phrases for each clue.
      book TOPIC  shows up to six, for slope, turn, tower, wind or crowd.
    Type crew to see who stands where, when they play, and what room is left.
    Commands: join NAME, go, look (see your clue again), crew, book, help, quit.

    """
}

pub const new_float: Text = """
  This float is new. If your friends are already aboard, then the names differ:
  quit and try again, in plain letters.

  """

pub const hurry: Text = "> Only a quarter of your turn is left. Play, or an apprentice will.\n"

// A refusal says why a line did nothing. The connection stays open.

pub const already_aboard: Text = "You're already on a float.\n"

pub const busy: Text = "That float is busy. Try again in a few seconds.\n"

pub fn bad_line(problem: BadLine, is_aboard: Bool) -> Text {
  match problem {
    :too_long => "That line is too long. Nobody heard it.\n"
    :not_utf8 => "That line isn't UTF-8, so nobody heard it. Try again in plain letters.\n"
    :bad_name if is_aboard => already_aboard
    :bad_name => "That name has a control character, perhaps from an arrow key. Type it again.\n"
    :unknown_topic => "Type book by itself, or with one topic: slope, turn, tower, wind or crowd.\n"
      + if is_aboard { "" } else { how_to_join }
    :unknown_syllable => "A drum can only say don, doko and ka. Nobody heard that. Try help.\n"
    :no_strokes | :too_many_strokes =>
      "A phrase has 1 to {max_strokes} syllables. Nobody heard that.\n"
  }
}

pub table refused(refusal: Refusal) -> Str {
  :float_is_full   => "That float already has five drummers. Try another name.\n"
  :full_and_moving => "That float is full and moving. If you dropped off, join again after the corner.\n"
  :too_few         => "The haulers won't pull until there are three drummers.\n"
  :already_moving  => "The float is already moving.\n"
  :not_moving      => "The float is resting, and so are the drums. Type go to start.\n"
  :out_of_turn     => "It isn't your turn. Nobody heard that.\n"
}

// A goodbye is the last thing that's sent on a connection.

pub const town_is_full: Text = "The town is full. Try again later.\n"

pub const gave_way: Text =
  "The town filled up before you joined a float, so you make way. Try again later.\n"

pub const out_of_time: Text =
  "Your time ran out, so an apprentice takes your sticks. You may connect again.\n"

pub const fell_behind: Text = "You fell too far behind the parade.\n"

pub const quiet_for_an_hour: Text = "You've been quiet for an hour, and are helped down.\n"

pub const festival_is_over: Text = "The festival is over for tonight.\n"
