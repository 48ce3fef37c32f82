// Images for the tests of several modules.
import sha256
import time
import ./brackets { Place }
import ./images { Image }
import ./records { Counter, Exposure, Record, plain_exposures }

// Returns the time that is this many seconds after 10:00 on the day of the shoot.
pub fn at(second: Int) -> Moment {
  (time.parse("2027-01-08T10:00:00Z") else panic("that's a time")) + Duration.from_seconds(second)
}

pub fn shot(exposure: Exposure, counter: Int, second: Int, camera: Str = "A") -> Image {
  Image {
    digest: sha256.sha256("{camera} {counter} {second}"),
    format: "jpg",
    record: Record { camera, counter: Counter(counter), time: at(second), exposure },
  }
}

// Draws one of the exposures that a record without a bracket line can have.
pub type PlainExposure = dark | normal | bright

pub fn PlainExposure.exposure(self) -> Exposure { plain_exposures[Int(self)] }

pub fn placed(line: Str, index: Size) -> Exposure {
  bracket = brackets.parse(line) catch _ { panic("that's a bracket line") }
  :placed(Place { bracket, index })
}

// Reads words such as d7@30, which is a dark frame with counter 7, shot 30 seconds after 10:00.
pub fn shots(words: Str, camera: Str = "A") -> List<Image> {
  words.words().map(word => {
    plain = PlainExposure.all.first_where(each => each.name[0] == word[0]) else panic("d, n or b")
    read_shot(plain.exposure(), word, camera)
  })
}

// Here a word's letter is its place in the line, so B7@30 has the line's second exposure.
pub fn shots_in(line: Str, words: Str, camera: Str = "A") -> List<Image> {
  words.words().map(word => read_shot(placed(line, word[0] - 'A'), word, camera))
}

fn read_shot(exposure: Exposure, word: Str, camera: Str) -> Image {
  (counter, some(second)) = word[1..].cut('@') else panic("a shot has an @")
  shot(exposure, number(counter), number(second), camera)
}

fn number(digits: Str) -> Int { digits.to_int() else panic("a shot has two numbers") }
