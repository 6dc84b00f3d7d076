// Renders a sample kernel, prints where its effort went, and saves the image and maps of that.
import cli
import divergent { Options, PatchShape, Side }
import io
import ../samples

// Renders a fractal on a simulated graphics processor, and shows where its lanes worked and idled.
data Arguments {
  sample: Sample,                  // the fractal to draw
  folder: cli.File,                // where to save the pictures
  size: Side = 512,                // the picture's width and height
  patch: PatchShape = :shape_8x4,  // the columns and rows that run together
  step_limit: Size = 100_000,      // the steps after which a lane is stopped
  watch: Text?,                    // a section to map: setup, loop or color
}

type Sample = mandelbrot | julia | tree

Arguments is cli.Cli { sample as "SAMPLE", folder as "FOLDER", patch as "--patch" }

fn main() -> u8 {
  arguments = cli.read<Arguments>("demo") catch e { return cli.report(e) }
  kernel = match arguments.sample {
    :mandelbrot => samples.mandelbrot()
    :julia => samples.julia()
    :tree => samples.tree()
  }

  if arguments.watch is some(name) and not kernel.section_names().has(name) {
    return cli.report(cli.invalid("demo", "the sample has no section named {name}"))
  }

  options = Options {
    patch_shape: arguments.patch,
    step_limit: arguments.step_limit,
    watch: arguments.watch,
  }

  frame = divergent.render(kernel, arguments.size, arguments.size, options)

  folder = arguments.folder.path()
  io.make_folders(folder)
  effort_file: Path = "{folder}/watched-effort.png"
  idle_file: Path = "{folder}/watched-idle.png"

  // An earlier run's maps would pass for this picture's.
  if arguments.watch is none {
    io.remove(effort_file)
    io.remove(idle_file)
  }

  io.save("{folder}/image.png", frame.image().png())
  io.save("{folder}/idle-by-pixel.png", frame.idle_by_pixel().png())
  io.save("{folder}/idle-by-patch.png", frame.idle_by_patch().png())
  io.save("{folder}/effort-by-patch.png", frame.effort_by_patch().png())
  if frame.watched_effort() is some(map) { io.save(effort_file, map.png()) }
  if frame.watched_idle() is some(map) { io.save(idle_file, map.png()) }
  Console.print(frame.report())
  0
}
