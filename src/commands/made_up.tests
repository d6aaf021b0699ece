// Made-up parts that the tests of several commands share.
import random
import ../sheets { Drawn, Run, even_runs, parts_of }

pub const two_parts = """
  part P1 cavity 1 batch B7
  SS.
  ..K

  part P2 cavity 2 batch B7 mirrored turned 90
  K.
  .S
  .S

  """

// The first part is typed in full-width characters, as a Japanese keyboard gives them.
pub const typed_parts = """
  # 昼勤
  part　Ｑ１　cavity　３　batch　樹脂Ａ　mirrored　turned　９０
  Ｋ．
  ．Ｓ
  ．Ｓ

  part Q2 cavity 3 batch 樹脂A turned 270
  .K
  S.
  S.

  """

// Two cavities make 4 parts from each of ten batches, on a grid that's too wide to draw whole.
// Cavity 2 has flash at the right end, and batch B7 has a void at the left.
pub fn bar_parts() -> List<Drawn> {
  runs = even_runs([1, 2], List.filled_by(10, at => at + 1), 4)
  parts_of(runs, (cavity, batch, at) => {
    has_flash = cavity == 2 and at < [3, 2, 3, 2, 3, 2, 3, 2, 4, 4][batch - 1]
    (flash, void) = (if has_flash { "F" } else { "." }, if batch == 7 { "V" } else { "." })
    ["{".".repeat(31)}{flash}..", "{void}{".".repeat(31)}{flash}."]
  })
}

// Five cavities run batch B1, and three of them make as many parts from B2.
fn full_runs() -> List<Run> { List.filled_by(8, at => (at % 5 + 1, at / 5 + 1, 40)) }

// Batch B2 has splay, burns and flow marks. Every part has a weld line, which runs on in two.
pub fn before_small_runs() -> List<Drawn> {
  parts_of(full_runs() + [(4, 2, 12)], (cavity, batch, at) => {
    last: Text = match (cavity, batch) {
      (1..=3, 2) if at < 20 => "Y.B.L.."
      (4, 2) if at < 6 => "....L.."
      else => "......."
    }

    match (cavity, batch, at) {
      (1, 1, 0) => ["WWWWW..", ".......", ".......", last]
      (2, 1, 0) => ["WWWW...", "....W..", ".......", last]
      else => ["WWW....", ".......", ".......", last]
    }
  })
}

// Only the two small runs of B2 still have its flaws.
pub fn after_small_runs() -> List<Drawn> {
  parts_of(full_runs() + [(4, 2, 12), (5, 2, 20)], (cavity, batch, at) => {
    last: Text = match (cavity, batch) {
      (4, 2) => if at < 8 { "Y...L.." } else { "Y......" }
      (5, 2) => if at < 1 { "..B.L.." } else { "..B...." }
      else => "......."
    }

    ["WWW....", ".......", ".......", last]
  })
}

// There may be more cavities or batches than get maps of their own. Only a part's first cell can
// have a short shot, so that's one finding.
pub fn draw_parts(edit rng: random.Rng) -> List<Drawn> {
  (width, height) = (2 + rng.below(4), 1 + rng.below(4))
  (cavities, batches) = (1 + rng.below(11), 1 + rng.below(11))
  List.filled_by(2 + rng.below(60), number => {
    (cavity, batch) = (rng.below(cavities), rng.below(batches))
    is_short = number < 2 or rng.below(10) < if cavity == 0 { 9 } else { 1 }
    is_clean = rng.below(2) == 0
    rows = List.filled_by(
      height,
      y => List
        .filled_by(width, x => {
          if is_short and x + y == 0 {
            "S"
          } else if is_clean {
            "."
          } else {
            [".", ".", "F", "K"][rng.below(4)]
          }
        })
        .join(""),
    )

    Drawn { cavity, batch, rows }
  })
}
