// The C side of legacy.stet.
// files: legacy
// cc: -Ilegacy legacy/pack.c legacy/expand.c
#include <stdlib.h>
#include <string.h>
#include "ircode.h"
#include "stet.h"

static StetOutcome legacy_add_button(Bytes file, U32Slice pulses, uint8_t percent, StetOutcome ok(Bytes result)) {
  // There's room for any record, so that a file can be measured even if no controller could hold it.
  size_t size = file.size;
  size_t capacity = size + 1 + IR_HEADER_BYTES + IR_MAX_LENGTHS * IR_LENGTH_BYTES + pulses.size;
  uint8_t *longer = stet_allocate(capacity);
  if (size > 0) memcpy(longer, file.data, size);

  switch (ir_add_button(longer, &size, capacity, pulses.data, pulses.size, percent)) {
    case IR_OK: return ok((Bytes){longer, size});
    case IR_TOO_MANY_LENGTHS: return fail_with_PackError(PackError_too_many_lengths);
    case IR_NO_ROOM: return fail_with_PackError(PackError_no_room);
    default: abort();
  }
}

// Stands in for the controller's LED.
static void record_pulse(void *pulses, int is_on, uint32_t micros) {
  stet_push((I32List *)pulses, is_on ? (int32_t)micros : -(int32_t)micros);
}

static StetOutcome legacy_expand(Bytes file, uint8_t button, uint32_t repeats, StetOutcome ok(I32List result)) {
  I32List pulses = {0};
  switch (ir_expand(file.data, file.size, button, repeats, record_pulse, &pulses)) {
    case IR_OK: return ok(pulses);
    case IR_NO_SUCH_BUTTON: return fail_with_ExpandError(ExpandError_no_such_button);
    case IR_DAMAGED: return fail_with_ExpandError(ExpandError_damaged);
    default: abort();
  }
}
