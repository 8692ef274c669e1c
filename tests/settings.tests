// Limits in a caller's own files: as JSON, where they need the permission to drift, and as bytes,
// where they don't.

import bytes { Bytes }
import codec
import json { Json }
import sim
import tasks

import ../chunksync { Manifest, Sizes }
import ../samples { Limits, digests_of_numbers }

data Settings is Json { sizes: Sizes }

const drifting = Sizes { min: 4096, average: 4096, max: 65_536, may_drift: true }

// Returns none if they're refused. Strict and lenient reading have to agree.
fn read_limits(limits: Str) -> Sizes? {
  text = `{"sizes": ` + limits + "}"
  lenient = some(json.decode<Settings>(text).sizes) catch _ { none }
  strict = some(json.decode_strict<Settings>(text).sizes) catch _ { none }
  expect strict == lenient
  strict
}

test "limits in JSON that need may_drift are refused without it" {
  limits = each(
    `{"average": 4096}`,
    `{"average": 4096, "may_drift": false}`,
    `{"min": 8193}`,
    `{"min":4096,"average":4096,"max":65536}`,  // An earlier version wrote this.
  )

  expect read_limits(limits) is none
}

test "other limits in JSON are accepted, with may_drift as it's given" {
  expect read_limits(`{}`) == Sizes {}
  expect read_limits(`{"min": 8192}`) == Sizes { min: 8192 }
  expect read_limits(`{"may_drift": true}`) == Sizes { may_drift: true }
  expect read_limits(`{"average": 4096, "may_drift": true}`) == drifting
  expect json.decode_strict<Settings>(json.encode(Settings { sizes: drifting })).sizes == drifting
}

expect json.encode(Sizes {}) == `{"min":4096,"average":16384,"max":65536,"may_drift":false}`
expect read_limits(`{"may_drift": null}`) is none

test "limits in JSON that are refused say why" {
  (limits, reason) = each(
    (`{"average": 4096}`, "needs may_drift, since min is over half of average"),
    (`{"min": 63}`, `breaks a rule on "min", "average" and "max"`),
    (`{"min": 20000}`, `breaks a rule on "min", "average" and "max"`),
  )

  _ = json.decode<Settings>(`{"sizes": ` + limits + "}") catch e {
    expect "{e}" == `"sizes": ` + reason
    return
  }

  panic("they were accepted")
}

// Each number is near the least that's allowed, or near half of another.
data Stated is Json { min: Size, average: Size, max: Size, may_drift: Bool? }

test "limits in JSON are accepted just when they would be in code" {
  sim.allow_panics(1)
  stated = Stated {
    min: each(63, 64, 65),
    average: each(64, 65, 127, 128, 129, 130),
    max: each(64, 129, 130),
    may_drift: each(none, some(false), some(true)),
  }

  Stated { min, average, max, may_drift } = stated
  in_code = some(tasks.isolated(() => Sizes {
    min,
    average,
    max,
    may_drift: may_drift else false,
  })) catch _ {
    none
  }

  expect read_limits(json.encode(stated)) == in_code

  // Both use the same rules, so a slip in those would leave them agreeing.
  expect (in_code is not none)
    == (64 <= min <= average <= max and (may_drift == true or 2 * min <= average))
}

test "any limits that are written as JSON read back" (limits: Limits) {
  settings = Settings { sizes: limits.sizes() }
  expect json.decode_strict<Settings>(json.encode(settings)) == settings
}

data Saved is Bytes { name: Text, sizes: Sizes }
data SavedList is Bytes { all: List<Sizes>, maybe: Sizes? }

test "as bytes, limits lose a may_drift that they don't need" {
  saved = bytes.encode(Saved { name: "mine", sizes: Sizes { may_drift: true } })
  expect bytes.try_decode<Saved>(saved)?.sizes == Sizes { may_drift: false }
}

// An earlier version wrote these bytes.
const saved_manifest = [
  "82ad43c8a1a203ad42f9acfcfa0058205dc1543dbfe5092bcbc79557a70b8082b366050e2cc350c6af3738dc",
  "f3b38f511900101900105820abaf8630b8946f5d983955f9c823dd8ad871fa5ccc80a82d83d49c903131e4cf",
  "19880383bb34d88c76a51a000001190010190010",
].join("")

const saved_twice = [
  "a202ad43c8a1a203ad42f9acfcfa0058205dc1543dbfe5092bcbc79557a70b8082b366050e2cc350c6af3738",
  "dcf3b38f511900101900105820abaf8630b8946f5d983955f9c823dd8ad871fa5ccc80a82d83d49c903131e4",
  "cf19880383bb34d88c76a51a000001190010190010a203ad42f9acfcfa0058205dc1543dbfe5092bcbc79557",
  "a70b8082b366050e2cc350c6af3738dcf3b38f511900101900105820abaf8630b8946f5d983955f9c823dd8a",
  "d871fa5ccc80a82d83d49c903131e4cf19880383bb34d88c76a51a000001190010190010",
].join("")

const saved_record = "82df30c8a1446d696e6583bb34d88c76a51a000001190010190010"

const saved_list = [
  "829753e15883bb34d88c76a51a0000011900101900106383bb34d88c76a51a00000119001019001083bb34d8",
  "8c76a51a00000119001019004083bb34d88c76a51a000001190010190040",
].join("")

fn check_saved<T: Bytes<bytes.Anywhere> + Equal>(hex: Str, value: T) {
  saved = codec.from_hex(hex) else panic("that isn't hex")
  expect bytes.try_decode<T>(saved) == value and bytes.encode(value) == saved
}

test "limits that were saved as bytes still read with may_drift, and are written the same" {
  manifest = Manifest.of(digests_of_numbers(157)[..5000], drifting)
  expect manifest.sizes.may_drift

  check_saved(saved_manifest, manifest)
  check_saved(saved_twice, List.filled(2, manifest))
  check_saved(saved_record, Saved { name: "mine", sizes: drifting })
  check_saved(saved_list, SavedList { all: [drifting, Sizes {}, Sizes {}], maybe: drifting })
}
