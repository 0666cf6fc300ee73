// dispense RECIPE
import cli
import io
import system
import ./recipe { Recipe }

// Mixes a batch of paint from a recipe.
data Options { recipe: cli.File }

Options is cli.Cli { recipe as "RECIPE" }

fn report_error(exit_code: u8, message: Str) -> u8 {
  io.report(exit_code, "dispense: {system.unquoted_line(message)}")
}

fn read_recipe(file: cli.File) -> Recipe { recipe.parse(io.read(file.path())) }

fn main() -> u8 {
  options = cli.read<Options>("dispense") catch e { return cli.report(e) }
  wanted = read_recipe(options.recipe) catch e {
    return report_error(2, "can't read the recipe: {e}")
  }

  Console.print("{wanted.name}: {wanted.ingredients.size.with_noun("pigment", "pigments")}")
  0
}
