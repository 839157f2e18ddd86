// A trick that's being invented, and what would stop it from being kept.
import unicode
import ../body/skeleton { Hook }
import ./gesture { Gesture }
import ./trick { Beat, Trick, fewest_beats, most_beats }

pub const longest_name = 20
pub const most_tricks = 6

pub data Draft { name: Text, beats: List<Beat> }

pub type Refusal = name_length | name_taken | beat_count | out_of_reach(beat: Size) | shelf_full

pub fn Draft.trimmed_name(self) -> Text { unicode.trim(@name) }

pub fn Draft.refusal(self, shelf: [Trick]) -> Refusal? {
  if not (1 <= unicode.grapheme_count(@trimmed_name()) <= longest_name) { return :name_length }
  if Gesture.all.any(gesture => is_same_name(gesture.label, @name))
      or shelf.any(trick => is_same_name(trick.name, @name)) {
    return :name_taken
  }

  if not (fewest_beats <= @beats.size <= most_beats) { return :beat_count }
  if @beats.find_where(beat => not beat.can_be_touched(Hook.all)) is some(beat) {
    return :out_of_reach(beat)
  }

  if shelf.size >= most_tricks { :shelf_full } else { none }
}

fn is_same_name(one: Str, other: Str) -> Bool { unicode.name_key(one) == unicode.name_key(other) }
