part of body

// Shows that a straight sole leaves the toes their length, by trying each way that it can lie. From
// the heel, the tip is a and b along the room's two sides, and the ball is c and d.
proof fn toes_fit(a: Int, b: Int, c: Int, d: Int) {
  require 0 <= a <= b and 249 * 249 < a * a + b * b <= 250 * 250
  require c == (a * 180 + 125) / 250 and 0 <= d
  require c * c + d * d <= 180 * 180 < c * c + (d + 1) * (d + 1)

  claim 69 * 69 < (a - c) * (a - c) + (b - d) * (b - d) < 71 * 71 by { cases a }

  prove a <= 176 and b <= 250 and d <= 180
}
