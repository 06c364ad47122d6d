// Makes up Murmur's crash reports, which are the same on every visit.
import random { Rng }
import ../rules/release { Release }
import ../rules/report { Report }
import ./bugs { Bug, bugs, release_shares, releases }

const all_installations = 12_000

// The reports that one bug really caused.
pub data Planted { story: Text, reports: List<Report> }

pub fn plant_bugs() -> List<Planted> {
  var rng = random.new(2027), planted = List<Planted>()
  for bug in bugs {
    planted.push(Planted { story: bug.story, reports: crashes_of(bug, edit rng) })
  }

  planted
}

fn crashes_of(bug: Bug, edit rng: Rng) -> List<Report> {
  since = releases.find(bug.since) else panic("a bug begins in a known release")
  (affected, shares) = (releases[since..], release_shares[since..])
  var reports = List<Report>()
  for _ in 0..bug.installations {
    installation = "phone-{rng.below(all_installations).zero_pad(5)}"
    version = affected[rng.weighted(shares) else panic("some release is in use")]
    release = Release.parse(version) else panic("the releases are well formed")
    loop {
      id = (rng.next() >> 16).hex(12)
      reports.push(Report {
        id,
        installation,
        release,
        error: bug.error,
        stack: stack_of(bug, edit rng),
      })

      if rng.chance(1.0 / bug.crashes) { break }
    }
  }

  reports
}

fn stack_of(bug: Bug, edit rng: Rng) -> List<Text> {
  top = bug.tops[lean_early(bug.tops.size, edit rng)]
  callers = bug.callers[lean_early(bug.callers.size, edit rng)]
  "{top} {callers}".words().list().map(function => Text(function))
}

// Picks one of `count` positions, and favors the early ones.
fn lean_early(count: Int, edit rng: Rng) -> Int { min(rng.below(count), rng.below(count)) }
