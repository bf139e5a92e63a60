// How a test fails when the program gets a made-up wall wrong.

// An `expect` would show only what it compared. Failing with this shows the wall too, which the
// test's own text doesn't.
pub data WrongAnswer { mistake: Text, wall: Text }
