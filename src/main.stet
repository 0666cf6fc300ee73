// dispense RECIPE
//
// Mixes a batch of paint. DISPENSER_URL and SCALE_URL say where the two devices are.
import cli
import client
import error
import io
import settings
import system
import ./dispenser
import ./mixing
import ./recipe { Mg, Recipe }
import ./report
import ./rig { Rig }
import ./scale

// Mixes a batch of paint, with the devices at DISPENSER_URL and SCALE_URL.
data Options {
  recipe: cli.File,
  noise: Mg = 2,            // how many milligrams the scale may flicker by at rest
  patience: Duration = 2m,  // how long to wait for a settled reading
}

Options is cli.Cli { recipe as "RECIPE" }

table Exit    | code: u8 {
  mixed       | 0
  bad_input   | 2
  not_started | 3
}

fn report_error(exit: Exit, message: Str) -> u8 {
  io.report(exit.code, "dispense: {system.unquoted_line(message)}")
}

fn read_recipe(file: cli.File) -> Recipe { recipe.parse(io.read(file.path())) }

fn connect(options: Options) -> Rig {
  dispenser_url =
    settings.url("DISPENSER_URL") else fail error.bad_request("DISPENSER_URL isn't set")
  scale_url = settings.url("SCALE_URL") else fail error.bad_request("SCALE_URL isn't set")
  Rig {
    dispenser: dispenser.at(dispenser_url),
    scale: scale.at(scale_url),
    noise_mg: options.noise,
    patience: options.patience,
  }
}

fn mix(devices: Rig, wanted: Recipe) -> u8 {
  _ = mixing.start(devices, wanted) catch refusal {
    return report_error(:not_started, "nothing was poured: {report.refusal(refusal)}")
  }

  Console.print("{wanted.name} can be mixed")
  Exit.mixed.code
}

fn main() -> u8 {
  options = cli.read<Options>("dispense") catch e { return cli.report(e) }
  devices = connect(options) catch e { return io.report(Exit.bad_input.code, "dispense: {e}") }
  wanted = read_recipe(options.recipe) catch e {
    return report_error(:bad_input, "can't read the recipe: {e}")
  }

  // The client would otherwise log every failed poll.
  with Http = client.new_pool(quiet: true) { mix(devices, wanted) }
}
