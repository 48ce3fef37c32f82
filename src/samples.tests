// Images for the tests of several modules.
import sha256
import time
import ./images { Image }
import ./records { Counter, Exposure, Record }

// Returns the time that is this many seconds after 10:00 on the day of the shoot.
pub fn at(second: Int) -> Moment {
  (time.parse("2027-01-08T10:00:00Z") else panic("that's a time")) + Duration.from_seconds(second)
}

pub fn shot(exposure: Exposure, counter: Int, second: Int, camera: Str = "A") -> Image {
  Image {
    digest: sha256.sha256("{camera} {counter} {second}"),
    format: "jpg",
    record: Record { camera, counter: Counter(counter), time: at(second), exposure },
  }
}

// Reads words such as d7@30, which is a dark frame with counter 7, shot 30 seconds after 10:00.
pub fn shots(words: Str, camera: Str = "A") -> List<Image> {
  words.words().map(word => {
    exposure = Exposure.all.first_where(each => each.name[0] == word[0]) else panic("d, n or b")
    (counter, some(second)) = word[1..].cut('@') else panic("a shot has an @")
    shot(exposure, number(counter), number(second), camera)
  })
}

fn number(digits: Str) -> Int { digits.to_int() else panic("a shot has two numbers") }
