// The lines and the sample that several files read.
import measured { Line, Measurement, line, repeats }

// This is example H.3 of the Guide to the Expression of Uncertainty in Measurement.
pub fn thermometer() -> Line {
  line(
    "cal",
    [21.521, 22.012, 22.512, 23.003, 23.507, 23.999, 24.513, 25.002, 25.503, 26.010, 26.511],
    [-0.171, -0.169, -0.166, -0.159, -0.164, -0.165, -0.156, -0.157, -0.159, -0.161, -0.160],
  )
}

pub const concentrations: List<F64> = [0.0, 2.0, 4.0, 6.0, 8.0]
pub const absorbances: List<F64> = [0.012, 0.205, 0.398, 0.611, 0.794]

pub fn dye() -> Line { line("dye", concentrations, absorbances) }

pub fn sample() -> Measurement { repeats("sample", [0.512, 0.520, 0.507]) }
