import ./brackets
import ./cameras { CameraBracket }

// store.tests says how this was made. Its first 32 bytes are its checksum.
const state_version_1: [u8] = embed "golden/state_version_1"

test "an upgraded state knows which option an upload in the inbox didn't fit" {
  state = bytes.try_decode<State>(state_version_1[32..]) else panic("it was saved whole")
  expect state.examined.get("late/IMG_20.JPG")?.unfit_option
    == Box.of(CameraBracket { camera: "A", bracket: brackets.parse("-2 0 2") })
}
