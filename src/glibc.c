// The C side of glibc.stet.
// cc: -lm
#include <math.h>
#include "stet.h"

static F64List glibc_pow(F64Slice bases, double exponent) {
  F64List powers = {0};
  for (size_t i = 0; i < bases.size; i++) stet_push(&powers, pow(bases.data[i], exponent));
  return powers;
}
