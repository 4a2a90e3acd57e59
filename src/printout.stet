// Standard output, with a record for proofs of what was written. `io.printed()` won't do, since a
// proof can't follow a port's calls while other work runs beside them.
import io

pub unique type Printout { pub readonly text: ProofOnly<List<u8>> = proof_only([]) }

pub fn Printout.new() -> Printout { Printout {} }

pub fn Printout.add(edit self, bytes: [u8]) {
  claim io.printed() == bytes and @text == old @text + bytes

  Stdout.write(bytes)
  @text = proof_only(@text + bytes)
}
