// Heads and jobs that several tests use.
import ./head { Head, Plate }

// The three plates that come with a Brown & Sharpe head.
pub fn brown_and_sharpe() -> Head {
  Head {
    ratio: 40,
    plates: [
      Plate { rings: [15, 16, 17, 18, 19, 20] },
      Plate { rings: [21, 23, 27, 29, 31, 33] },
      Plate { rings: [37, 39, 41, 43, 47, 49] },
    ],
  }
}
