/* The home controller's button file, and the code that writes and reads it.
 *
 * A pulse is a time for which the infrared LED is on or off, in microseconds.
 * A button has a few pulse lengths, and a sequence of references to them. The
 * even places in the sequence are on, and the odd ones are off. The sequence
 * is an opening burst, which is sent once, and then a part that repeats while
 * the button is held. Either may be empty, but not both.
 *
 * The file is one byte with the number of buttons, and then each button's
 * record. Numbers have their high byte first.
 *
 *   1 byte        number of lengths, from 1 to 16
 *   2 bytes       number of pulses in the opening burst
 *   2 bytes       number of pulses in the repeating part
 *   3 bytes each  the lengths
 *   4 bits each   the references, high half first, padded to a byte with 0
 */
#ifndef IRCODE_H
#define IRCODE_H

#include <stddef.h>
#include <stdint.h>

#define IR_MAX_BUTTONS 255
#define IR_MAX_LENGTHS 16
#define IR_MAX_PULSES 65535
#define IR_HEADER_BYTES 5
#define IR_LENGTH_BYTES 3

enum ir_status {
  IR_OK,
  IR_NO_SUCH_BUTTON,
  IR_DAMAGED,
  IR_TOO_MANY_LENGTHS,
  IR_NO_ROOM
};

/* Packs one capture, and adds it to the file as the next button. The capture
 * begins with on, and has at least one pulse. `*file_size` is 0 for a new
 * file. The file is only changed if the result is IR_OK. */
enum ir_status ir_add_button(uint8_t *file, size_t *file_size, size_t capacity,
                             const uint32_t *pulses, size_t count, unsigned percent);

/* Holds the LED on or off for a time. */
typedef void ir_send_fn(void *context, int is_on, uint32_t micros);

/* Sends a tap of a button, and then its repeating part `repeats` more times.
 * A tap is the opening burst, or the repeating part if there's no opening.
 * Nothing is sent unless the result is IR_OK. */
enum ir_status ir_expand(const uint8_t *file, size_t file_size, unsigned button,
                         uint32_t repeats, ir_send_fn *send, void *context);

#endif
