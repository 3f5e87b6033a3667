// Runs work on a helper thread, so that it holds up no reading or sending.
import cores

pub data Canceled {}

pub inline fn compute<R: Copy + Owned, E: Copy>(job: pure fn() -> R fails E) -> R
    fails E | Canceled {
  cores.compute(job) else fail Canceled {}
}
