// Saves go in the area :unsent, which Stet copies to disk at once, and puts back after a crash.

// Until this is true, a slot may hold older work than the disk does, and a save would replace the
// newer work with it. So nothing is shown or saved before then.
pub var has_recovered = false

// Stet answers a call for a file, even a missing one, only once it has put everything back. Its
// guide doesn't promise that, so test/crash.py checks it.
task recover {
  _ = await Storage.get_file("nothing")
  @has_recovered = true
}
