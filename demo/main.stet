// Runs the routines on a small picture and a short sound, and shows what they did and cost.
import eightlanes { Program, Report }
import ./routines

const width = 24
const height = 9
const shades = " .:-=+*#%@"

fn main() {
  ball = picture((x, y) => max(0, 240 - 2 * (x - 12) * (x - 12) - 12 * (y - 4) * (y - 4)))
  stripes = picture((x, y) => if (x + y) % 8 < 4 { 255 } else { 0 })
  show_pixels("Brighten by 90", routines.brighten(90), [ball])
  show_pixels("Fade a quarter of the way to stripes", routines.crossfade(ball.size, 64), [
    ball,
    stripes,
  ])

  wave: List<i16> = [0, 9000, 16_000, 20_000, 9000, -9000, -20_000]
  Console.print("Samples: {wave}")
  show_sound("Amplify by 1.5", routines.amplify(384), wave)
  show_sound("Amplify by 2", routines.amplify(512), wave)
}

fn picture(brightness: fn(Int, Int) -> Int) -> List<u8> {
  List.filled_by(width * height, i => u8(brightness(i % width, i / width)))
}

// Prints the inputs and the result side by side.
fn show_pixels(title: Str, program: Program, inputs: [List<u8>]) {
  var core = routines.core_for(inputs.flat_map(pixels => copy pixels), width * height)
  print_report(title, core.run(program))
  for y in 0..height {
    Console.print(
      "|{inputs.map(pixels => row_text(pixels, y)).join("|")}|{row_text(core.memory, y)}|"
    )
  }

  Console.print("")
}

fn row_text(pixels: [u8], y: Int) -> Text {
  var text = ""
  for pixel in pixels[y * width..(y + 1) * width] {
    text.push(shades[Int(pixel) * shades.size / 256])
  }

  text
}

fn show_sound(title: Str, program: Program, samples: [i16]) {
  var memory = List<u8>()
  for sample in samples { memory.put_le16(u16.wrap(sample)) }
  var core = routines.core_for(memory, 2 * samples.size)
  print_report(title, core.run(program))
  Console.print(
    "         {List.filled_by(samples.size, i => i16.wrap(core.memory.load_le16(2 * i)))}"
  )
}

fn print_report(title: Str, report: Report) {
  clamping = if report.flags.saturated { "some lanes clamped" } else { "nothing clamped" }
  Console.print("{title}: {report.instructions} instructions, {report.cycles} cycles, {clamping}")
}
