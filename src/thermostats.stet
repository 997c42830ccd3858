// Works out which heaters are off, which cycle and which stay fully on.
//
// The heaters on one part that share a setpoint are a stage, and share a duty. As a part cools,
// it's first held at its highest setpoint by that stage, then falls below it with that stage fully
// on, is held at the next setpoint, and so on. A Thermostat is a guess at where on this ladder the
// part is. The solver balances the heat for those guesses, and `correct` moves the wrong ones by a
// rung.
import ./heater_duty
import ./network { Network, to_kelvin, tolerance_k }
import ./temperature { Temperature }

data Stage { setpoint_k: F64, power_w: F64, heaters: List<Size> }

type Thermostat {
  part: Size,
  stages: List<Stage>,      // The highest setpoint is first.
  fully_on: Size = 0,       // This many of the first stages are fully on.
  is_holding: Bool = true,  // Whether the next stage cycles. The rest are off.
}

pub type Thermostats { all: List<Thermostat> }

// Which way a part's temperature moves when its thermostat's guess is corrected.
type Direction = warmer | cooler

// The first guess is that each heated part is held at its highest setpoint.
pub fn Thermostats.new(network: Network) -> Thermostats {
  var stages = Map<Size, List<Stage>>()
  for index, heater in network.heaters {
    // A heater that's set to 0 K needs no stage, and a part held there couldn't warm by doubling.
    if heater.control is not :thermostat or not heater.can_come_on() { continue }
    setpoint_k = to_kelvin(heater.setpoint_c)
    edit ladder = stages.get_or_insert(heater.part, [])
    if edit ladder.first_where(stage => stage.setpoint_k == setpoint_k) is some(stage) {
      stage.power_w += heater.power_w
      stage.heaters.push(index)
    } else {
      ladder.push(Stage { setpoint_k, power_w: heater.power_w, heaters: [index] })
    }
  }

  Thermostats {
    all: stages.map((part, ladder) => {
      Thermostat { part, stages: ladder.sorted_by(stage => -stage.setpoint_k) }
    }),
  }
}

// Fixes each held part at its setpoint.
pub fn Thermostats.hold(self, edit temperatures: [Temperature], edit is_fixed: [Bool]) {
  for thermostat in @all {
    if not thermostat.is_holding { continue }
    temperatures[thermostat.part] = Temperature(thermostat.stages[thermostat.fully_on].setpoint_k)
    is_fixed[thermostat.part] = true
  }
}

// Each heater's duty, with those that cycle left at 0. A heater that has no power counts as off.
pub fn Thermostats.full_duties(self, network: Network) -> List<F64> {
  var duties = network.heaters.map(heater => {
    if heater.control is :stuck_on and heater.power_w > 0.0 { 1.0 } else { 0.0 }
  })

  for thermostat in @all {
    for stage in thermostat.stages[..thermostat.fully_on] {
      for heater in stage.heaters { duties[heater] = 1.0 }
    }
  }

  duties
}

// Gives each cycling heater the duty that makes up what its part lacks under `full_duties`.
pub fn Thermostats.add_cycling(
  self,
  surpluses_w: [F64],
  allowed_imbalances_w: [F64],
  edit duties: [F64],
) {
  for thermostat in @all {
    if not thermostat.is_holding { continue }
    part = thermostat.part
    stage = thermostat.stages[thermostat.fully_on]
    duty = heater_duty.to_hold(surpluses_w[part], allowed_imbalances_w[part], stage.power_w)
    for heater in stage.heaters { duties[heater] = duty }
  }
}

// Corrects the guesses that a balance under `full_duties` shows to be wrong, and returns whether
// there were any.
//
// Correcting them all at once can go round in circles. So parts are only cooled when none needs to
// be warmed, which is Howard's policy iteration. Warming one part never cools another, so each time
// that the warming stops, the network is cooler than the last time, and no set of guesses returns.
pub fn Thermostats.correct(edit self, temperatures: [Temperature], surpluses_w: [F64]) -> Bool {
  needs = @all.map(each => each.need(temperatures[each.part].kelvin, surpluses_w[each.part]))
  for direction in [Direction.warmer, Direction.cooler] {
    if not needs.has(direction) { continue }
    for at, need in needs {
      if need == direction { @all[at].move(direction) }
    }

    return true
  }

  false
}

fn Thermostat.need(self, kelvin: F64, surplus_w: F64) -> Direction? {
  if @is_holding {
    if surplus_w > 0.0 { return :warmer }
    if -surplus_w > @stages[@fully_on].power_w { return :cooler }
  } else {
    slack = tolerance_k(kelvin)
    if @stages.get(@fully_on) is some(off) and kelvin < off.setpoint_k - slack { return :warmer }
    if @stages.get(@fully_on - 1) is some(on) and kelvin > on.setpoint_k + slack { return :cooler }
  }

  none
}

// A held part is let go, and a free one is held at the setpoint that it has passed.
fn Thermostat.move(edit self, direction: Direction) {
  if direction is :cooler {
    @fully_on += if @is_holding { 1 } else { -1 }
  }

  @is_holding = not @is_holding
}
