// A driver who follows a script, to make the school's sample runs.
import ../rules/route { Route }
import ../rules/samples { Notch, Sample, full_notch }
import ../rules/units { Position, one_kmh }
import ./simulator { Simulator }

pub type Order =
  | run(kmh: Int, until: Position)
  | coast(until: Position)
  | slow(kmh: Int, notch: Int)
  | stop(at: Position)
  | wait(seconds: Int)

pub fn drive(route: Route, script: [Order]) -> List<Sample> {
  var train = Simulator(route.line.origin.mark)
  for order in script {
    began = train.time
    while not is_done(order, train, train.time - began) and not train.is_at_buffers(route) {
      train.set_notch(notch_for(order, train, route))
      train.advance(route)
    }
  }

  train.log
}

fn is_done(order: Order, train: Simulator, elapsed: Int) -> Bool {
  match order {
    :run(_, until) | :coast(until) => train.at() >= until
    :slow(kmh, _) => train.speed() <= kmh * one_kmh
    :stop(_) => train.speed() == 0
    :wait(seconds) => elapsed >= seconds * 1000
  }
}

fn notch_for(order: Order, train: Simulator, route: Route) -> Notch {
  match order {
    :run(kmh, _) => notch_to_run(train, route, kmh * one_kmh - train.speed())
    :coast(_) => 0
    :slow(_, notch) => -notch
    :stop(at) => notch_to_stop(train, route, F64(at) - train.meters)
    :wait(_) => -2
  }
}

// Like a person, the driver leaves the handle alone until the speed has drifted a little.
fn notch_to_run(train: Simulator, route: Route, shortfall: Int) -> Notch {
  balance = train.resistance(route) / train.full_power() * F64(full_notch)
  gaining = (balance + 0.2).ceil().to_int_clamped(0, full_notch)
  if shortfall > 5 * one_kmh { return full_notch }
  if shortfall > 3 * one_kmh or train.notch < 0 { return max(gaining, train.notch) }
  if shortfall <= 0 { return balance.floor().to_int_clamped(0, full_notch) }
  train.notch
}

// The driver adds brake readily, but only eases it once the notch below is enough.
fn notch_to_stop(train: Simulator, route: Route, meters_left: F64) -> Notch {
  if meters_left <= 0.0 { return -full_notch }
  rate = train.velocity * train.velocity / (2.0 * meters_left) - train.resistance(route)
  needed = rate / (F64(route.train.brake) / 1000.0) * F64(full_notch)
  if train.notch < 0 and -0.95 < needed + F64(train.notch) < 0.5 { return train.notch }
  -(needed.round().to_int_clamped(1, full_notch))
}
