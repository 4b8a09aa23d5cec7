// Why a line isn't a command. Each stage of reading one fails with this.

pub type BadLine =
  | too_long
  | not_utf8
  | bad_name
  | unknown_topic
  | unknown_syllable
  | no_strokes
  | too_many_strokes
