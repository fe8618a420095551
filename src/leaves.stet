// Draws the parchment that a manuscript is written on.
import markup
import random { Rng }
import ./svg

pub const width = 364
pub const padding = 20  // The margin that's left around the writing.

pub fn framed(height: Int) -> List<Html> {
  [
    "<rect width='{width}' height='{height}' fill='#fffaec' stroke='{svg.red}' stroke-width='2'/>",
    "<rect x='5' y='5' width='{width - 10}' height='{height - 10}' fill='none' stroke='#c49a3a'/>",
  ]
}

const tints = ["#f7ecd0", "#f3e4c1", "#f5e9d4", "#f2e6c8", "#f8e9c6"]

pub fn torn(height: Int, edit rng: Rng) -> List<Html> {
  outline = torn_outline(height, edit rng).map(((x, y)) => "{x},{y}").join(" ")
  var shapes: List<Html> = [
    "<polygon points='{outline}' transform='translate(2 3)' fill='#ddd6c8'/>",
    "<polygon points='{outline}' fill='{tints[rng.below(tints.size)]}' stroke='#b0945f'/>",
  ]

  for _ in 0..14 {
    (x, y) = (rng.between(padding, width - padding), rng.between(padding, height - padding))
    shapes.push("<circle cx='{x}' cy='{y}' r='{rng.between(1, 7)}' fill='#a9782c' opacity='0.09'/>")
  }

  shapes
}

// Returns the corners of a ragged edge, clockwise from the top left.
fn torn_outline(height: Int, edit rng: Rng) -> List<(Int, Int)> {
  top = tear(width, edit rng)
  right = tear(height, edit rng).map(((along, depth)) => (width - depth, along))
  bottom = tear(width, edit rng).map(((along, depth)) => (width - along, height - depth))
  left = tear(height, edit rng).map(((along, depth)) => (depth, height - along))
  top + right + bottom + left
}

const deepest_tear = 12  // It never reaches the writing.

// Returns points on one side, each as its distance along that side and its depth into the leaf.
fn tear(length: Int, edit rng: Rng) -> List<(Int, Int)> {
  var points = List<(Int, Int)>(), along = deepest_tear, depth = rng.between(1, 5)
  while along < length - deepest_tear {
    is_notch = rng.chance(0.04)
    points.push((along, if is_notch { deepest_tear } else { depth }))
    along += rng.between(3, 10)
    depth = (depth + rng.between(-2, 2)).clamp(0, 8)
  }

  points
}
