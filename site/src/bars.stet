// The bars, and how much each can take. Forces are in kilograms, as a crane's loads are.
import ./triangle { Length }

// `strength` is the force at which the steel itself gives way. `stiffness` is the push that would
// buckle one meter of the bar.
pub table Gauge | strength: Int | stiffness: Int {
  slender       | 3000          | 18_000
  medium        | 5000          | 60_000
  stout         | 8000          | 200_000
}

// No two bars in a heap are alike, so a bar is known by its length and its gauge.
pub data Bar { length: Length, gauge: Gauge }

pub fn slender(length: Length) -> Bar { Bar { length, gauge: :slender } }
pub fn medium(length: Length) -> Bar { Bar { length, gauge: :medium } }
pub fn stout(length: Length) -> Bar { Bar { length, gauge: :stout } }

pub fn Bar.pull_limit(self) -> Int { @gauge.strength }

// By Euler's law, a bar that's twice as long buckles under a quarter of the push.
spec fn Bar.buckles_under(self, push: Int) -> Bool { push * @length * @length > @gauge.stiffness }

// Whether the bar stands this force. A pull is positive, and a push is negative.
pub spec fn Bar.takes(self, force: Int) -> Bool {
  force.abs() <= @gauge.strength and not @buckles_under(-force)
}

pub fn Bar.push_limit(self) -> Int {
  claim 0 < result <= @pull_limit()

  // It's the most that neither crushes the steel nor buckles the bar.
  claim @takes(-result) and not @takes(-result - 1)

  min(@gauge.strength, @gauge.stiffness / (@length * @length))
}

// A longer bar never takes more push than a shorter one of its gauge.
pub proof fn longer_buckles_sooner(short: Bar, long: Bar) {
  require short.gauge == long.gauge, short.length <= long.length
  claim long.push_limit() <= short.push_limit()
}

expect [slender(3), medium(9), stout(5)].map(bar => bar.pull_limit()) == [3000, 5000, 8000]
expect slender(3).push_limit() == 2000
expect slender(6).push_limit() == 500
expect medium(7).push_limit() == 1224
expect stout(2).push_limit() == 8000
expect stout(9).push_limit() == 2469
