// Compares the trains that the trainee expects a delay to touch with those that it does.
import ./running { KnockOn }
import ./verdict { Answer }

pub data Forecast { missed: List<Size>, untouched: List<Size> }

// The train that's named as held first counts as expected, along with the `others`.
pub fn compare(touched: [KnockOn], answer: Answer, others: [Size]) -> Forecast {
  claim every train: Size {
    is_touched = any knock_on in touched { knock_on.train == train }
    is_expected = others.has(train) or (answer is :held(named, _) and named == train)
    result.missed.has(train) == (is_touched and not is_expected)
      and result.untouched.has(train) == (is_expected and not is_touched)
  }

  var expected = others.list()
  if answer is :held(train, _) and not expected.has(train) { expected.push(train) }
  trains = touched.map(knock_on => knock_on.train)
  Forecast {
    missed: trains.filter(train => not expected.has(train)),
    untouched: expected.filter(train => not trains.has(train)).sorted(),
  }
}
