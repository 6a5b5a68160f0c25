import ../climbers { Options, climb }
import ./samples { average, ladder }

fn pump_on_the_start(route: Route, skill: Int) -> List<Int> {
  climb(route, Body { ..average, grip: 500, skill }, Options {})
    .map(go => (go.start else panic("no start")).forearms.total())
}

test "a seed repeats its attempts, and they differ from one another" {
  attempts = climb(ladder(8, overhang: 30), average, Options { attempts: 2, seed: 7 })
  expect attempts == climb(ladder(8, overhang: 30), average, Options { attempts: 2, seed: 7 })
  expect attempts[0] != attempts[1]
}

test "perfect skill leaves nothing to luck" {
  attempts = climb(ladder(8, overhang: 30), Body { ..average, skill: 100 }, Options { attempts: 2 })
  expect attempts[0] == attempts[1]
}

test "an unskilled climber grips too hard, and so tires more on the same holds" {
  route = ladder(2, overhang: 60)
  (skilled, clumsy) = (pump_on_the_start(route, 100), pump_on_the_start(route, 0))
  expect clumsy.min() is some(least) and skilled.all(pump => pump <= least)
  expect clumsy.sum() > skilled.sum()
}
