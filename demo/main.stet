// Measures gravity with two pendulums that share a ruler and a stopwatch.
import math { pi }
import measured { Measurement, mean, reading, readings }

// Works out g from a pendulum's length, and some timings of twenty swings.
fn gravity(length: Measurement, timings: [Measurement]) -> Measurement {
  period = mean(timings).divided_by(20)
  length.times(4.0 * pi * pi).divided_by(period.pow(2))
}

fn print_breakdown(result: Measurement) {
  for source in result.breakdown() {
    Console.print("  {source.name.pad_end(16)}{(100.0 * source.share).to_fixed(1).pad_start(5)}%")
  }
}

fn main() {
  // If the ruler's scale is off, it's off by the same factor for both pendulums.
  ruler = reading("ruler scale", 1.0, 0.003)
  long = gravity(
    reading("long string", 1.2, 0.001).times(ruler),
    readings("long timing", [43.97, 43.91, 43.99], 0.05),
  )
  short = gravity(
    reading("short string", 0.6, 0.001).times(ruler),
    readings("short timing", [31.05, 31.11, 31.02], 0.05),
  )

  Console.print("g from the long pendulum:  {long} m/s²")
  Console.print("g from the short pendulum: {short} m/s²")
  if long.correlation(short) is some(r) { Console.print("Their correlation: {r.to_fixed(2)}") }

  average = mean([long, short])
  Console.print("\nAveraging doesn't help with the ruler: {average} m/s²")
  print_breakdown(average)

  ratio = long.divided_by(short)
  Console.print("\nIn their ratio, the ruler cancels: {ratio}")
  print_breakdown(ratio)

  Console.print("\nA measurement minus itself: {long.minus(long)}")
  Console.print("The cosine of a tilt of 0 ± 0.05: {reading("tilt", 0.0, 0.05).cos()}")
}
