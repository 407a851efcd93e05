// Checks the known answers when much more of each batch is kept than usual, and when much less is.
import rare { Options }
import ./helpers/known_answers

fn main() {
  known_answers.check_all(Options { batch_size: 1000, keep_fraction: 0.5 })
  known_answers.check_all(Options { batch_size: 4000, keep_fraction: 0.025 })
}
