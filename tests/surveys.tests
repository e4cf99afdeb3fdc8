// The suspects in a column of whole numbers from -9 to 9.

import numprep { Column }
import random
import ./helpers/columns { even_piles }
import ./helpers/one_column { found, study_of_piles }

test "7 and 9 are suspected beside answers of 1 and 2, and each is filled only once it's approved" {
  var study = study_of_piles([(500, 1.0), (450, 2.0), (30, 7.0), (20, 9.0)]), out = [0.0; 4]
  answers = Column { name: "x", values: [1.0, 2.0, 7.0, 9.0] }
  expect found(study) == [(7.0, :set_apart), (9.0, :set_apart)]
  expect study.fit().apply_into(answers, edit out).filled.rows() == []

  study.approve("x", 9.0)
  expect found(study) == [(7.0, :set_apart)]
  expect study.fit().apply_into(answers, edit out).filled.rows() == [3]
}

test "7, 8 and 9 are suspected beside a rating from 1 to 5" {
  expect found(study_of_piles(even_piles(190, 1, 5) + [(20, 7.0), (15, 8.0), (15, 9.0)]))
    == [(7.0, :set_apart), (8.0, :set_apart), (9.0, :set_apart)]
}

test "7, 8 and 9 aren't suspected in a scale that has a 6, or that has no answers" {
  expect found(study_of_piles(even_piles(100, each(1, 7), 9))) == []
}

test "negative codes are suspected beside two answers" {
  expect found(study_of_piles([(500, 0.0), (450, 1.0), (50, -1.0)])) == [(-1.0, :only_negative)]
  expect found(study_of_piles([(500, 1.0), (450, 2.0), (30, -1.0), (20, -2.0)]))
    == [(-2.0, :only_negative), (-1.0, :only_negative)]
}

test "a centered scale has no suspects if a fifth of it is negative, or it has three answers" {
  expect found(study_of_piles([(400, 0.0), (400, 1.0), (200, -1.0)])) == []
  expect found(study_of_piles([(20, -2.0), (30, -1.0), (300, 0.0), (350, 1.0), (300, 2.0)])) == []
}

// This knows which values are real, and nothing of how suspects are found.
test "a survey's codes are its suspects, whichever answers and codes it uses" (seed: u32) {
  var rng = random.new(seed)
  low = rng.below(6)
  answers = even_piles(200, low, min(low + rng.below(3), 5))
  codebook = (if answers.size == 2 { even_piles(0, -9, -1) } else { [] }) + even_piles(0, 7, 9)
  codes = codebook.filter(_ => rng.chance(0.4)).map(((_, code)) => code)
  piles = codes.map(code => (3 + rng.below(if code < 0.0 { 8 } else { 500 }), code))
  expect study_of_piles(answers + piles).suspects().map(suspect => (suspect.count, suspect.code))
    == piles
}

test "a survey's code that's a spike too keeps that reason, and is listed once" {
  expect found(study_of_piles([(50, 1.0), (50, 5.0), (900, 9.0)])) == [(9.0, :spike)]
}

test "a code that's just the next step of a scale is missed, as the README says" {
  top = each(5, 7)
  expect found(study_of_piles(even_piles(190, 1, top) + [(20, F64(top + 1))])) == []
}

test "a centered scale that skips the point above its lowest has its negative answers suspected" {
  expect found(study_of_piles([(100, -3.0), (100, -1.0), (100, 1.0), (100, 3.0)]))
    == [(-3.0, :only_negative), (-1.0, :only_negative)]
}

test "-5 is suspected beside answers of 1 to 5, until -4 makes them pass for a centered scale" {
  piles = even_piles(100, 1, 5) + [(50, -5.0)]
  expect found(study_of_piles(piles)) == [(-5.0, :only_negative)]
  expect found(study_of_piles(piles + [(50, -4.0)])) == []
}

test "a code makes a centered scale's negative answers suspects, until it's approved" {
  var study = study_of_piles(even_piles(100, -3, 3) + [(30, 999.0)])
  expect study.suspects().map(suspect => suspect.code) == [-3.0, -2.0, -1.0, 999.0]
  study.approve("x", 999.0)
  expect found(study) == []
}

test "three negative codes are suspected, and a fourth hides them all" {
  piles = even_piles(100, 0, 20) + even_piles(30, -3, -1)
  expect found(study_of_piles(piles))
    == [(-3.0, :only_negative), (-2.0, :only_negative), (-1.0, :only_negative)]
  expect found(study_of_piles(piles + [(30, -4.0)])) == []
}

test "7 is suspected once the 6 before it is approved" {
  var study = study_of_piles(even_piles(100, 1, 5) + even_piles(20, 6, 7))
  expect found(study) == []
  study.approve("x", 6.0)
  expect found(study) == [(7.0, :set_apart)]
}
