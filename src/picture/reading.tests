// Reads the picture as a person would, by what's drawn in it and not by the program's constants.
import /src/measure { Extent }
import ./viewer { Pixel, Scene }

// Where the ground is drawn. `corner` is its bottom left, and `scale` is in pixels per millimetre.
pub data Panel { corner: Pixel, scale: F64 }

fn panel(scene: Scene, class: Str, ground: Extent) -> Panel {
  corners = scene.of_class(class)[0].corners()
  (xs, ys) = (corners.map(at => at.x).sorted_by(x => x), corners.map(at => at.y).sorted_by(y => y))
  Panel { corner: Pixel { x: xs[0], y: ys[3] }, scale: (xs[3] - xs[0]) / F64(ground.width) }
}

pub fn shadows_panel(scene: Scene, ground: Extent) -> Panel { panel(scene, "grass", ground) }

pub fn Panel.pixel(self, x: Int, y: Int) -> Pixel {
  Pixel { x: @corner.x + F64(x) * @scale, y: @corner.y - F64(y) * @scale }
}

// The time in the clock's window, in minutes after midnight.
pub fn time_shown(scene: Scene) -> Int {
  shown = scene.of_class("digits").filter(digits => digits.is_unclipped(digits.point()))
  [digits] = shown else panic("the window shows one time")
  parts = digits.text.split(':').filter_map(part => part.to_int())
  parts[0] * 60 + parts[1]
}
