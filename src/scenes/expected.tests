// The messages that scenes expect. They repeat the program's text on purpose, so that a slip in it
// fails a test.

pub const how_to_join: Text =
  "> Type join and a name for your float, the same one as your friends.\n"

pub const new_float: Text = """
  This float is new. If your friends are already aboard, then the names differ:
  quit and try again, in plain letters.

  """

pub const empty_book: Text = "The phrase book is empty. It fills at each corner.\n"

pub const hurry: Text = "> Only a quarter of your turn is left. Play, or an apprentice will.\n"

pub const too_long: Text = "That line is too long. Nobody heard it.\n"

pub const unknown_syllable: Text =
  "A drum can only say don, doko and ka. Nobody heard that. Try help.\n"

pub const already_aboard: Text = "You're already on a float.\n"

pub const five_topics: Text =
  "Type book by itself, or with one topic: slope, turn, tower, wind or crowd.\n"

pub const full_and_moving: Text =
  "That float is full and moving. If you dropped off, join again after the corner.\n"

pub const busy: Text = "That float is busy. Try again in a few seconds.\n"

pub const town_is_full: Text = "The town is full. Try again later.\n"

pub const gave_way: Text =
  "The town filled up before you joined a float, so you make way. Try again later.\n"

pub const out_of_time: Text =
  "Your time ran out, so an apprentice takes your sticks. You may connect again.\n"

pub const quiet_for_an_hour: Text = "You've been quiet for an hour, and are helped down.\n"

pub const festival_is_over: Text = "The festival is over for tonight.\n"
