// The cone, its lava and its smoke. `day` counts from the first month's start.
import browser
import math { tau }
import ../rules/lava { Lava, Lobe, days_in_month, vent }
import ../rules/village { cart_count }
import ./brush { Pen, Spot, fill, glow, mix, oval, placed, scatter, share_of, spot, stroke }

const days_to_swell = 14
const days_to_cool = 110.0

// The cone's shape is drawn 100 high, and then scaled.
const cone = "M-104 6Q-58 -38 -24 -100H24Q58 -38 104 6Q0 40 -104 6Z"
const cone_shadow = "M-104 6Q-58 -38 -24 -100H-4Q-8 -40 -26 22Q-70 18 -104 6Z"
const gullies = "M18 -88Q36 -40 66 4M10 -60Q18 -20 30 14M44 -52Q62 -20 84 2"

fn cone_scale(day: F64) -> F64 {
  mix(0.78, 1.45, share_of(day, 0.0, F64(cart_count * days_in_month)))
}

fn cone_foot() -> Spot { spot(vent).plus(0.0, 8.0) }

fn crater(day: F64) -> Spot { cone_foot().plus(0.0, -100.0 * cone_scale(day)) }

pub fn paint_cone(pen: Pen, day: F64) {
  placed(pen, cone_foot(), cone_scale(day), () => {
    fill(pen, "#5a4744", cone)
    fill(pen, "#433637", cone_shadow)
    stroke(pen, "#715a52", 2.0, gullies)
    oval(pen, "#2e2426", Spot(0.0, -100.0), 25.0, 7.0)
    oval(pen, "#ff9a2e", Spot(0.0, -100.0), 19.0, 4.5)
    stroke(pen, "#e8501e", 5.0, "M3 -96Q-4 -70 6 -46T0 20")
    stroke(pen, "#ffc04a", 1.8, "M3 -96Q-4 -70 6 -46T0 20")
  })
}

// A lobe as it looks on some day. Its `heat` goes from 1, when it's new, down to 0.
type Blob { seed: Int, at: Spot, radius: F64, heat: F64 }

// A lobe swells only within its own month, so between months the picture shows just the lava that
// the rules count.
fn blobs(lava: Lava, day: F64) -> List<Blob> {
  var found = List<Blob>()
  for seed, lobe in lava.lobes {
    month_start = (lobe.day - 1).floor_div(days_in_month) * days_in_month
    size = share_of(day, F64(max(month_start, lobe.day - days_to_swell)), F64(lobe.day))
    heat = 1.0 - share_of(day - F64(lobe.day), 0.0, days_to_cool)
    if size > 0.0 {
      found.push(Blob { seed, at: spot(lobe.center), radius: F64(lobe.radius) * size, heat })
    }
  }

  found
}

// The ragged edge is never more than three paces from the true one.
fn fill_blob(pen: Pen, color: Str, blob: Blob, inset: F64) {
  pen.begin_path()
  for corner in 0..30 {
    angle = tau * F64(corner) / 30.0
    reach = max(0.0, blob.radius - inset + scatter(corner, blob.seed) * 6.0 - 3.0)
    pen.line_to(blob.at.x + angle.cos() * reach, blob.at.y + angle.sin() * reach)
  }

  pen.fill_style = color
  pen.fill()
}

pub fn paint_lava(pen: Pen, lava: Lava, day: F64) {
  all = blobs(lava, day)
  hot = all.filter(blob => blob.heat > 0.0)
  for blob in hot {
    glow(pen, "255 110 30", 0.6 * blob.heat, blob.at, blob.radius + 30.0)
  }

  for blob in all { fill_blob(pen, "#261e21", blob, 0.0) }
  for blob in hot {
    fill_blob(pen, "rgb(255 {mix(40.0, 140.0, blob.heat)} 30 / {blob.heat})", blob, 0.0)
  }

  for blob in all { fill_blob(pen, "#3a3032", blob, 5.0) }
  for blob in all { paint_crust(pen, blob) }
}

// Tints the ground that will be covered by `day`.
pub fn paint_forecast(pen: Pen, lava: Lava, day: F64) {
  pen.begin_path()
  for blob in blobs(lava, day) {
    pen.move_to(blob.at.x, blob.at.y)
    pen.arc(blob.at.x, blob.at.y, blob.radius, 0, tau)
  }

  pen.fill_style = "rgb(214 50 20 / 0.24)"
  pen.fill()
}

fn paint_crust(pen: Pen, blob: Blob) {
  for i in 0..5 {
    angle = scatter(i, blob.seed + 100) * tau
    reach = scatter(i, blob.seed + 200).sqrt() * blob.radius * 0.74
    at = blob.at.plus(angle.cos() * reach, angle.sin() * reach)
    placed(pen, at, blob.radius / 90.0 * (1.0 + scatter(i, blob.seed)), () => {
      if i % 3 != 0 {
        fill(pen, "#2a2225", "M-8 3L-5 -3L2 -6L8 -1L7 4Z")
        fill(pen, "#524546", "M-5 -3L2 -6L8 -1L1 0Z")
      } else if blob.heat > 0.0 {
        pen.rotate(angle)
        crack = "M-13 0l7 -3l5 4l7 -3l7 3M-1 1l1 7"
        stroke(pen, "rgb(240 70 20 / {0.6 * blob.heat})", 4.5, crack)
        stroke(pen, "rgb(255 190 70 / {blob.heat})", 1.4, crack)
      }
    })
  }
}

pub fn paint_eruption(pen: Pen, day: F64, seconds: F64) {
  (mouth, power) = (crater(day), cone_scale(day))
  for puff in 0..54 {
    age = (seconds / 16.0 + F64(puff) / 54.0).floor_mod(1.0)
    sway = (scatter(puff, 1) - 0.5) * 70.0 * age
    at = mouth.plus(
      age * age * 420.0 * power + sway,
      -6.0 - age.pow(0.7) * (mouth.y - 14.0) + sway * 0.4,
    )
    radius = (7.0 + 34.0 * age) * (0.6 + 0.4 * power + scatter(puff, 2) * 0.35)
    gray = mix(62.0, 150.0, age) + scatter(puff, 3) * 26.0
    opacity = 0.85 * (1.0 - age * age) * share_of(age, 0.0, 0.02)
    oval(pen, "rgb({gray + 8.0} {gray} {gray} / {opacity})", at, radius * 1.15, radius)
  }

  glow(pen, "255 140 40", 0.55 + 0.12 * (seconds * 2.3).sin(), mouth, 24.0 + 40.0 * power)
  for spark in 0..22 {
    age = (seconds / 2.2 + scatter(spark, 4)).floor_mod(1.0)
    rise = (130.0 + scatter(spark, 5) * 90.0) * age - 200.0 * age * age
    at = mouth.plus((scatter(spark, 6) - 0.5) * 130.0 * age * power, -rise * power)
    oval(pen, "rgb(255 {mix(220.0, 70.0, age)} 50 / {1.0 - age * age})", at, 1.9, 1.9)
  }
}

pub fn paint_extinct(pen: Pen, lava: Lava) {
  fifty_years = 50.0 * 365.0
  all = blobs(lava, fifty_years)
  for blob in all { fill_blob(pen, "#453e3e", blob, 0.0) }
  for blob in all { fill_blob(pen, "#5f5856", blob, 4.0) }
  for blob in all { paint_crust(pen, blob) }
  for blob in all {
    shrub = blob.at.plus(scatter(1, blob.seed) * 60.0 - 30.0, scatter(2, blob.seed) * 50.0 - 25.0)
    oval(pen, "#5c8248", shrub, 8.0, 5.0)
    oval(pen, "#83a85a", shrub.plus(2.0, -2.0), 5.0, 3.5)
  }

  placed(pen, cone_foot(), cone_scale(fifty_years), () => {
    fill(pen, "#7b9160", cone)
    fill(pen, "#627a55", cone_shadow)
    stroke(pen, "#94a672", 2.0, gullies)
    oval(pen, "#575a4c", Spot(0.0, -100.0), 24.0, 6.0)
  })
}
