// What tests expect the server to say, and ways to pick out a part of it. The words are spelled out
// here, and not taken from the code, so that a slip in the code's wording is caught.

// Commands
pub const greeting = "Nets Over the Village. Type join VILLAGE NAME to play, or rules, or help.\n"
pub const not_a_command = "That isn't a command. Type help to see them.\n"
pub const join_first = "Join a village first, like this: join cove ann\n"
pub const already_joined = "You're already in a village.\n"
pub const too_long = "That line is too long.\n"

// Joining and coming back
pub const clear_sky = "The sky is clear. Type start when everyone is here.\n"
pub const closed_village = "This village is closed. Its password is the word after your name.\n"
pub const needs_password = "That village needs its password.\n"
pub const name_taken = "Someone in that village has that name. Pick another.\n"
pub const village_full = "That village is full. Pick another.\n"
pub const no_place = "No place is kept under that key.\n"

// Games
pub const not_your_turn = "It isn't your turn.\n"
pub const play_again = "Type start to play again.\n"

// Talk
pub const say_example = "Write it like this: say good luck\n"
pub const not_plain = "A message has 1 to 200 plain characters.\n"
pub const too_fast = "Give the others a chance to speak.\n"
pub const only_watchers = "Only watchers heard that. Say it again after the game.\n"

// The last words on a connection
pub const rejoined_elsewhere = "You've rejoined elsewhere. Goodbye.\n"
pub const too_long_goodbye = "That line is too long. Goodbye.\n"
pub const silent_goodbye = "You've been silent too long. Goodbye.\n"
pub const shutdown_goodbye = "The server is shutting down. Goodbye.\n"

pub fn welcome(village: Str, name: Str, roll: Str) -> Text {
  "Welcome, {name}. In the village: {roll}.\n{clear_sky}If you're cut off, type: rejoin {village} {name} KEY\n"
}

pub fn with_password_notice(open_welcome: Str) -> Text {
  open_welcome.replace("If you're cut off", "{closed_village}If you're cut off")
}

pub fn your_turn(round: Int) -> Text {
  "Your turn ({round} of 3). Type net ROOF ROOF wide|small [HEIGHT], or pass.\n"
}

// The line that a welcome ends by telling its villager to type.
pub fn rejoin_line(welcome: Str) -> Text {
  welcome.cut_text("If you're cut off, type: ").1 else panic("no key in: {welcome}")
}

pub fn key_in(line: Str) -> Text { line.words().last() else panic("no key") }

// Hides the key that ends a welcome, since it's random.
pub fn masked(welcome: Str) -> Text {
  key = key_in(welcome)
  expect key.size == 12
  welcome.replace(key, "KEY")
}

// The first report in this text, from its first word to its last.
pub fn report_in(heard: Str) -> Text {
  first_words = "The waterspout bursts over "
  rest = heard.cut_text(first_words).1 else panic("no report in: {heard}")
  (middle, after) = rest.cut_text(play_again)
  expect after is not none
  "{first_words}{middle}{play_again}"
}

// The square that the spout bursts over.
pub fn eye_in(report: Str) -> Text {
  report.cut(',').0.words().last() else panic("no square in: {report}")
}

// The squares that the only clue in this text lists.
pub fn suspects_in(text: Str) -> List<Text> {
  expect text.count("Your clue") == 1
  listed = text.cut_text("will burst over one of ").1 else panic("no clue")
  listed.cut('.').0.words().map(word => copy word)
}

pub fn moves_by(name: Str, heard: Str) -> Int {
  heard.lines().count(line => line.starts_with("Up goes") and line.contains("({name}, "))
}
