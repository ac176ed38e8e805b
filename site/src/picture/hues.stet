// Each pod in the sound has a color of its own, for its tracks and for its card on the page.
import shading { Rgb, rgb }

pub table Hue | css: Literal | red: F32 | green: F32 | blue: F32 {
  glacier     | "#9fe4ff"    | 0.5      | 1.05       | 1.6
  violet      | "#cdb2ff"    | 0.62     | 0.5        | 1.6
  mint        | "#a5f5d5"    | 0.28     | 1.0        | 0.9
  rose        | "#ffb8d9"    | 0.95     | 0.52       | 1.05
}

pub fn of_pod(id: Int) -> Hue { Hue.all[id % Hue.all.size] }

pub fn Hue.light(self) -> Rgb { rgb(@red, @green, @blue) }
