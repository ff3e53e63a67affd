// The C library's pow, which glibc.c calls. Use it through powers.stet, which checks each result.

pub port Glibc {
  // It takes a whole list, because a call into the sandbox costs far more than a power does.
  pow(bases: [F64], exponent: F64) readonly -> List<F64>
}
