// The suspects in a column of whole numbers from -9 to 9.

import numprep { Column, Reason, Study }
import random

// Studies a column that's given as pairs of a count and a value.
pub fn survey(piles: [(Int, F64)]) -> Study {
  values = piles.flat_map(((count, value)) => List.filled(count, value))
  Study.new([Column { name: "x", values }])
}

pub fn scale(count: Int, low: Int, high: Int) -> List<(Int, F64)> {
  List.filled_by(high - low + 1, i => (count, F64(low + i)))
}

pub fn found(study: Study) -> List<(F64, Reason)> {
  study.suspects().map(suspect => (suspect.code, suspect.reason))
}

test "7 and 9 are suspected beside answers of 1 and 2, and each is filled only once it's approved" {
  var study = survey([(500, 1.0), (450, 2.0), (30, 7.0), (20, 9.0)]), out = [0.0; 4]
  answers = Column { name: "x", values: [1.0, 2.0, 7.0, 9.0] }
  expect found(study) == [(7.0, :set_apart), (9.0, :set_apart)]
  expect study.fit().apply_into(answers, edit out).filled.rows() == []

  study.approve("x", 9.0)
  expect found(study) == [(7.0, :set_apart)]
  expect study.fit().apply_into(answers, edit out).filled.rows() == [3]
}

test "7, 8 and 9 are suspected beside a rating from 1 to 5" {
  expect found(survey(scale(190, 1, 5) + [(20, 7.0), (15, 8.0), (15, 9.0)]))
    == [(7.0, :set_apart), (8.0, :set_apart), (9.0, :set_apart)]
}

test "7, 8 and 9 aren't suspected in a scale that has a 6, or that has no answers" {
  expect found(survey(scale(100, each(1, 7), 9))) == []
}

test "negative codes are suspected beside two answers" {
  expect found(survey([(500, 0.0), (450, 1.0), (50, -1.0)])) == [(-1.0, :only_negative)]
  expect found(survey([(500, 1.0), (450, 2.0), (30, -1.0), (20, -2.0)]))
    == [(-2.0, :only_negative), (-1.0, :only_negative)]
}

test "a centered scale has no suspects if a fifth of it is negative, or it has three answers" {
  expect found(survey([(400, 0.0), (400, 1.0), (200, -1.0)])) == []
  expect found(survey([(20, -2.0), (30, -1.0), (300, 0.0), (350, 1.0), (300, 2.0)])) == []
}

// This knows which values are real, and nothing of how suspects are found.
test "a survey's codes are its suspects, whichever answers and codes it uses" (seed: u32) {
  var rng = random.new(seed)
  low = rng.below(6)
  answers = scale(200, low, min(low + rng.below(3), 5))
  codebook = (if answers.size == 2 { scale(0, -9, -1) } else { [] }) + scale(0, 7, 9)
  codes = codebook.filter(_ => rng.chance(0.4)).map(((_, code)) => code)
  piles = codes.map(code => (3 + rng.below(if code < 0.0 { 8 } else { 500 }), code))
  expect survey(answers + piles).suspects().map(suspect => (suspect.count, suspect.code)) == piles
}

test "a survey's code that's a spike too keeps that reason, and is listed once" {
  expect found(survey([(50, 1.0), (50, 5.0), (900, 9.0)])) == [(9.0, :spike)]
}

test "a code that's just the next step of a scale is missed, as the README says" {
  top = each(5, 7)
  expect found(survey(scale(190, 1, top) + [(20, F64(top + 1))])) == []
}

test "a centered scale that skips the point above its lowest has its negative answers suspected" {
  expect found(survey([(100, -3.0), (100, -1.0), (100, 1.0), (100, 3.0)]))
    == [(-3.0, :only_negative), (-1.0, :only_negative)]
}

test "-5 is suspected beside answers of 1 to 5, until -4 makes them pass for a centered scale" {
  piles = scale(100, 1, 5) + [(50, -5.0)]
  expect found(survey(piles)) == [(-5.0, :only_negative)]
  expect found(survey(piles + [(50, -4.0)])) == []
}

test "a code makes a centered scale's negative answers suspects, until it's approved" {
  var study = survey(scale(100, -3, 3) + [(30, 999.0)])
  expect study.suspects().map(suspect => suspect.code) == [-3.0, -2.0, -1.0, 999.0]
  study.approve("x", 999.0)
  expect found(study) == []
}

test "three negative codes are suspected, and a fourth hides them all" {
  piles = scale(100, 0, 20) + scale(30, -3, -1)
  expect found(survey(piles))
    == [(-3.0, :only_negative), (-2.0, :only_negative), (-1.0, :only_negative)]
  expect found(survey(piles + [(30, -4.0)])) == []
}

test "7 is suspected once the 6 before it is approved" {
  var study = survey(scale(100, 1, 5) + scale(20, 6, 7))
  expect found(study) == []
  study.approve("x", 6.0)
  expect found(study) == [(7.0, :set_apart)]
}
