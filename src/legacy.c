// The C side of legacy.stet.
// files: legacy
// cc: -Ilegacy legacy/expand.c
#include <stdlib.h>
#include "ircode.h"
#include "stet.h"

// Stands in for the controller's LED.
static void record_pulse(void *pulses, int is_on, uint32_t micros) {
  stet_push((I32List *)pulses, is_on ? (int32_t)micros : -(int32_t)micros);
}

static StetOutcome legacy_expand(Bytes file, uint8_t button, uint32_t repeats, StetOutcome ok(I32List result)) {
  I32List pulses = {0};
  switch (ir_expand(file.data, file.size, button, repeats, record_pulse, &pulses)) {
    case IR_OK: return ok(pulses);
    case IR_NO_SUCH_BUTTON: return fail_with_ExpandError(ExpandError_no_such_button);
    case IR_DAMAGED: return fail_with_ExpandError(ExpandError_damaged);
    default: abort();
  }
}
