// The sky and the ground. `ash` goes from 0, for a clean valley, to 1 at the eruption's worst.
import browser
import ../rules/land
import ./brush { Pen, Spot, fill, glow, ink, mix, oval, placed, scatter, spot, stroke }

const river = "M668 186C620 220 690 260 660 330S690 450 662 540S668 680 628 770"
const road = "M520 592Q600 600 660 596T712 640Q722 682 780 682H1210"
const mesa_top = "M1210 204C1080 190 900 196 800 206Q728 216 722 290C708 380 720 470 712 560Q712 630 770 636C900 644 1080 634 1210 640Z"

pub fn paint(pen: Pen, ash: F64) {
  paint_sky(pen, ash)
  paint_valley(pen)
  paint_corn(pen, ash)
  glow(pen, "74 66 66", 0.75 * ash, Spot(280.0, 300.0), 480.0)
  paint_river(pen)
  paint_mesa(pen)
  paint_road(pen)
  paint_pines(pen)
}

fn paint_sky(pen: Pen, ash: F64) {
  sky = pen.create_linear_gradient(0, 0, 0, 190)
  sky.add_color_stop(
    0,
    "rgb({mix(116.0, 70.0, ash)} {mix(176.0, 62.0, ash)} {mix(200.0, 98.0, ash)})",
  )
  sky.add_color_stop(1, "rgb(250 {mix(232.0, 160.0, ash)} {mix(190.0, 104.0, ash)})")
  pen.fill_style = sky
  pen.fill_rect(0, 0, land.width, 220)

  sun = Spot(900.0, mix(58.0, 92.0, ash))
  glow(pen, "255 240 200", 0.6, sun, 110.0)
  oval(pen, "rgb(255 {mix(246.0, 190.0, ash)} {mix(214.0, 130.0, ash)})", sun, 24.0, 24.0)

  fill(
    pen,
    "rgb(96 104 146 / 0.4)",
    "M0 140L70 112L150 146L330 120L470 150L590 92L622 100L650 86L790 150L900 118L1010 146L1120 104L1200 130V220H0Z",
  )
  fill(pen, "#6f8c78", "M0 168Q90 142 200 170T420 166T640 172Q760 146 880 168T1200 156V230H0Z")
}

fn paint_valley(pen: Pen) {
  fill(pen, "#b3b56c", "M0 192Q300 176 620 188T1200 184V760H0Z")
  for i in 0..46 {
    at = Spot(scatter(i, 1) * 1200.0, 230.0 + scatter(i, 2) * 530.0)
    color = if i % 2 == 0 { "rgb(214 200 124 / 0.4)" } else { "rgb(132 152 84 / 0.25)" }
    oval(pen, color, at, 40.0 + scatter(i, 3) * 60.0, 9.0 + scatter(i, 4) * 12.0)
  }

  trodden = "M140 340Q260 318 380 378Q540 370 540 470Q530 560 580 630Q580 748 440 746H220Q110 720 96 610Q20 500 70 430Z"
  stroke(pen, "rgb(226 200 146 / 0.45)", 26.0, trodden)
  fill(pen, "#e2c892", trodden)
  for i in 0..90 {
    at = Spot(110.0 + scatter(i, 5) * 410.0, 390.0 + scatter(i, 6) * 330.0)
    oval(pen, "rgb(160 124 80 / 0.25)", at, 2.0 + scatter(i, 7) * 3.0, 1.4)
  }
}

fn paint_corn(pen: Pen, ash: F64) {
  fill(pen, "#b98f58", "M70 206Q300 194 540 206L590 326Q470 340 380 326Q220 300 22 326Z")
  leaves = "hsl({mix(92.0, 44.0, ash)} {mix(48.0, 24.0, ash)}% 32%)"
  for row in 0..6 {
    depth = F64(row)
    (left, right, y) = (76.0 - depth * 8.0, 536.0 + depth * 8.0, 218.0 + depth * 18.5)
    stroke(pen, "rgb(110 74 40 / 0.3)", 3.0, "M{left} {y}H{right}")
    for stalk in 0..=30 {
      at = Spot(mix(left, right, F64(stalk) / 30.0) + scatter(stalk, row) * 5.0, y)
      placed(pen, at, 0.65 + depth * 0.06 + scatter(row, stalk) * 0.2, () => {
        stroke(pen, leaves, 1.7, "M0 0V-17M0 -4Q-4 -11 -8 -7M0 -8Q4 -15 8 -11")
        stroke(pen, "#f0d060", 2.0, "M0 -17V-20M-1 -10L-3 -13")
      })
    }
  }
}

fn paint_river(pen: Pen) {
  stroke(pen, "#d5cb9a", 30.0, river)
  stroke(pen, "#5c9db0", 19.0, river)
  pen.set_line_dash([16, 30, 6, 24])
  stroke(pen, "#b9e0e2", 2.0, river)
  pen.set_line_dash(List<Int>())
}

fn paint_mesa(pen: Pen) {
  placed(pen, Spot(-5.0, 22.0), 1.0, () => fill(pen, "#a9744c", mesa_top))
  for i in 0..34 {
    x = 752.0 + F64(i) * 13.5 + scatter(i, 8) * 8.0
    stroke(pen, "rgb(84 50 30 / 0.35)", 2.0, "M{x} 638l-2 {8.0 + scatter(i, 9) * 11.0}")
  }

  fill(pen, "#a5c078", mesa_top)
  stroke(pen, "#7f9f58", 4.0, mesa_top)
  for i in 0..130 {
    at = Spot(736.0 + scatter(i, 10) * 460.0, 232.0 + scatter(i, 11) * 392.0)
    stroke(pen, "rgb(88 128 60 / 0.45)", 1.2, "M{at.x - 3.0} {at.y - 4.0}l3 4l3 -5")
    if i % 4 == 0 { oval(pen, "#fdf0b4", at.plus(3.0, -6.0), 1.7, 1.7) }
  }

  pool = spot(land.spring)
  oval(pen, "#8f9688", pool, 29.0, 18.0)
  oval(pen, "#5c9db0", pool, 24.0, 13.0)
  placed(pen, pool, 1.0, () => {
    stroke(pen, "#c9ecec", 1.5, "M-12 -3q5 -3 10 0M2 4q5 -3 10 0")
    stroke(pen, "#4d7a3c", 1.8, "M22 -4l-2 -16M25 -3l2 -19M28 -1l6 -12")
  })
}

fn paint_road(pen: Pen) {
  stroke(pen, "#e2c892", 22.0, road)
  stroke(pen, "rgb(150 112 70 / 0.3)", 9.0, road)
  stroke(pen, "#e2c892", 6.0, road)
  fill(pen, "#e2c892", "M944 634h22l8 42h-38Z")
  stroke(pen, "#b8946a", 1.5, "M944 644h22M942 652h26M941 660h28")

  fill(pen, "#a87848", "M632 586Q660 578 690 588V610Q660 600 632 608Z")
  stroke(
    pen,
    ink,
    1.8,
    "M632 586v-9Q660 569 690 579v9M651 583v-9M671 583v-9M632 608v-7Q660 593 690 603v7",
  )
}

fn paint_pines(pen: Pen) {
  for i in 0..44 {
    paint_pine(
      pen,
      Spot(566.0 + F64(i) * 14.6 + scatter(i, 12) * 9.0, 186.0 + scatter(i, 13) * 20.0),
      0.55 + scatter(i, 14) * 0.4,
    )
  }

  for at in [
    Spot(22.0, 216.0), Spot(44.0, 204.0), Spot(14.0, 262.0), Spot(612.0, 284.0), Spot(28.0, 384.0),
    Spot(622.0, 372.0), Spot(600.0, 396.0), Spot(626.0, 470.0), Spot(26.0, 676.0),
    Spot(62.0, 704.0), Spot(24.0, 742.0), Spot(104.0, 750.0), Spot(602.0, 726.0),
    Spot(690.0, 742.0),
  ] {
    paint_pine(pen, at, 0.6 + at.y / 1100.0)
  }
}

fn paint_pine(pen: Pen, at: Spot, scale: F64) {
  placed(pen, at, scale, () => {
    stroke(pen, "#5d4028", 3.0, "M0 0V-8")
    fill(pen, "#47704e", "M0 -46L9 -30H5L13 -17H8L16 -5H-16L-8 -17H-13L-5 -30H-9Z")
    fill(pen, "#35593f", "M0 -46V-5H-16L-8 -17H-13L-5 -30H-9Z")
  })
}
