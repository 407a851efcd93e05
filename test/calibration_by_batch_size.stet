// Checks the known answers with the default settings, and with small batches.
import rare { Options }
import ./helpers/known_answers

fn main() {
  known_answers.check_all(Options {})
  known_answers.check_all(Options { batch_size: 1000 })
}
