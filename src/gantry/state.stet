// A saved assembler, and its bytes: a line that says what they are, the state, and a checksum of
// both.
import bytes { Bytes }
import sha256
import ./assembler { Cutoff, LatenessLimit }
import ./names { Name }
import ./repeats { RepeatWindow }
import ./roads { Link, earliest_time }
import ./timeline { SavedTimeline }

const heading = "gantry state\n"
const checksum_size = 32

// What an assembler was made with. The links are in order.
pub data Settings {
  links: List<Link>,
  lateness_limit: LatenessLimit,
  repeat_window: RepeatWindow,
  cutoff: Cutoff?,
}

pub data SavedVehicle { tag: Name, timeline: SavedTimeline, stay_ends: List<Moment> }

pub data State {
  settings: Settings,
  now: Moment?,
  vehicles: List<SavedVehicle>,
  remembers_from: Moment?,  // States from before the cutoff could be changed have none.
}

State is Bytes { is_saved = true }

// A state that doesn't record this may have forgotten all that its own cutoff allowed.
pub fn remembers_from(state: State) -> Moment {
  if state.remembers_from is some(recorded) { return recorded }
  (some(now), some(cutoff)) = (state.now, state.settings.cutoff) else return earliest_time
  now - cutoff
}

// The failure for bytes that are cut short, altered or not a state at all.
pub data DamagedState {}

DamagedState is Shown {
  fn text(self) -> Text { "it's damaged, or isn't a saved state" }
}

pub table Setting | title: Str {
  roads           | "the table"
  lateness_limit  | "the limit"
  repeat_window   | "the repeat window"
  cutoff          | "the cutoff"
}

// The failure for a state that was saved with other settings. It lists those that differ.
pub data OtherSettings { differing: List<Setting> }

OtherSettings is Shown {
  fn text(self) -> Text {
    titles = @differing.map(setting => setting.title).join(" and ")
    "{titles} must be the same as when the state was saved"
  }
}

pub fn Settings.differences(self, other: Settings) -> List<Setting> {
  claim result.is_empty() == (self == other)

  var differing = List<Setting>()
  if @links != other.links { differing.push(:roads) }
  if @lateness_limit != other.lateness_limit { differing.push(:lateness_limit) }
  if @repeat_window != other.repeat_window { differing.push(:repeat_window) }
  if @cutoff != other.cutoff { differing.push(:cutoff) }
  differing
}

pub fn encode(state: State) -> List<u8> {
  var encoded = copy heading.bytes
  bytes.encode_to(state, edit encoded)
  checksum = sha256.sha256(encoded)
  encoded.extend(checksum)
  encoded
}

pub fn decode(encoded: [u8]) -> State? {
  claim never panics
  claim terminates

  end = try Size.of(encoded.size - checksum_size)
  body = try encoded[..end].strip_prefix(heading)
  if sha256.sha256(encoded[..end])[..] != encoded[end..] { return none }
  bytes.try_decode<State>(body)
}
