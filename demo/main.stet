// Renders a sample kernel, prints where its lanes idled, and saves the image and two maps of that.
import cli
import divergent { Options, PatchShape, Side }
import io
import ../samples

// Renders a fractal on a simulated graphics processor, and shows where its lanes were idle.
data Arguments {
  sample: Sample,                  // the fractal to draw
  folder: cli.File,                // where to save the pictures
  size: Side = 512,                // the picture's width and height
  patch: PatchShape = :shape_8x4,  // the columns and rows that run together
  step_limit: Size = 100_000,      // the steps after which a lane is stopped
}

type Sample = mandelbrot | julia | tree

Arguments is cli.Cli { sample as "SAMPLE", folder as "FOLDER", patch as "--patch" }

fn main() -> u8 {
  arguments = cli.read<Arguments>("demo") catch e { return cli.report(e) }
  kernel = match arguments.sample {
    :mandelbrot => samples.mandelbrot()
    :julia => samples.julia()
    :tree => samples.tree()
  }

  options = Options { patch_shape: arguments.patch, step_limit: arguments.step_limit }
  frame = divergent.render(kernel, arguments.size, arguments.size, options)

  folder = arguments.folder.path()
  io.make_folders(folder)
  io.save("{folder}/image.png", frame.image().png())
  io.save("{folder}/idle-by-pixel.png", frame.idle_by_pixel().png())
  io.save("{folder}/idle-by-patch.png", frame.idle_by_patch().png())
  Console.print(frame.report())
  0
}
