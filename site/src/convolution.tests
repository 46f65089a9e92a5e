// Convolves by way of the Fourier transform, since an echo is too long to sum directly.
import math { pi }

data Complex { real: F64, imaginary: F64 = 0.0 }

fn Complex.times(self, other: Complex) -> Complex {
  Complex {
    real: @real * other.real - @imaginary * other.imaginary,
    imaginary: @real * other.imaginary + @imaginary * other.real,
  }
}

// The Fourier transform of a power of two of values. With `turn` at 1 in place of -1, it's the
// inverse, times their number.
fn fourier(take values: List<Complex>, turn: F64) -> List<Complex> {
  half = values.size / 2
  var from = values, to = copy from, stride = half
  while stride > 0 {
    for start in 0..half by stride {
      angle = turn * pi * F64(start) / F64(half)
      twist = Complex { real: angle.cos(), imaginary: angle.sin() }
      for i in start..start + stride {
        (even, odd) = (from[start + i], from[start + i + stride].times(twist))
        to[i] = Complex { real: even.real + odd.real, imaginary: even.imaginary + odd.imaginary }
        to[i + half] = Complex {
          real: even.real - odd.real,
          imaginary: even.imaginary - odd.imaginary,
        }
      }
    }

    from = replace(edit to, from)
    stride /= 2
  }

  from
}

pub fn convolve(sound: [F64], response: [F64]) -> List<F64> {
  var size = 2
  while size < sound.size + response.size { size *= 2 }
  a = fourier(List.filled_by(size, i => Complex { real: sound.get(i) else 0.0 }), -1.0)
  b = fourier(List.filled_by(size, i => Complex { real: response.get(i) else 0.0 }), -1.0)
  product = fourier(List.filled_by(size, i => a[i].times(b[i])), 1.0)
  product[..sound.size].map(it => it.real / F64(size))
}

expect convolve([1.0, 2.0, 0.0, -1.0], [3.0, 0.0, 5.0]).map(it => it.round())
  == [3.0, 6.0, 5.0, 7.0]
