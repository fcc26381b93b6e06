// Scrubs a record that a C compiler laid out, so that the schema's layout is checked against C's.

#include "scrub.h"
#include <assert.h>
#include <string.h>

typedef struct { uint8_t tries; double cents; uint16_t code; } Attempt;
typedef struct __attribute__((packed)) { uint8_t major; uint32_t build; } Version;
typedef union { Attempt attempt; uint16_t wallet; char iban[27]; } Detail;
typedef struct {
  uint8_t kind;
  Version version;
  Detail detail;
  char payer[10];
  int16_t count;
  Attempt earlier[3];
  int32_t note;
} Failure;

static const char schema_text[] =
  "little_endian; root Failure;"
  "struct Attempt { public tries: u8; secret cents: f64; public code: u16; }"
  "packed struct Version { public major: u8; public build: u32; }"
  "union Detail { 1 => attempt: Attempt; 2 => public wallet: u16; 3 => secret iban: text[27]; }"
  "struct Failure {"
  "  public kind: u8; version: Version; detail: Detail by kind; replaceable payer: text[10];"
  "  public count: i16; earlier: Attempt[count of 3]; public note: relative i32 -> text;"
  "}";

typedef struct { Failure failure; char heap[16]; } Message;

static void set_public_fields(Message *message) {
  Failure *failure = &message->failure;
  failure->kind = 1;
  failure->version.major = 4;
  failure->version.build = 0x01020304;
  failure->detail.attempt.tries = 3;
  failure->detail.attempt.code = 0x0506;
  failure->count = 2;
  for (int i = 0; i < 2; i++) {
    failure->earlier[i].tries = 1 + i;
    failure->earlier[i].code = 0x0708;
  }

  failure->note = &message->heap[4] - (char *)&failure->note;
  strcpy(&message->heap[4], "declined");
}

int main(void) {
  scrub_SchemaOrParseError schema = scrub_Schema_parse((scrub_Str){schema_text, strlen(schema_text)});
  assert(schema.kind == scrub_SchemaOrParseError_ok);

  static Message message, expected;
  memset(&message, 0xaa, sizeof message);
  set_public_fields(&message);
  strcpy(message.failure.payer, "ADA");

  scrub_U8Array16 key = {{1, 2, 3}};
  scrub_MutableBytes bytes = {(uint8_t *)&message, sizeof message};
  scrub_Report report = scrub_Schema_scrub(&schema.ok, bytes, &key);

  set_public_fields(&expected);
  for (int i = 0; i < 3; i++) {
    assert(message.failure.payer[i] >= 'a' && message.failure.payer[i] <= 'z');
    expected.failure.payer[i] = message.failure.payer[i];
  }

  assert(memcmp(&message, &expected, sizeof message) == 0);
  assert(report.faults.size == 0);
  assert(report.tally.replaced == 3 && report.tally.secret == 3 * sizeof(double));
  assert(report.tally.unreachable == sizeof message.heap - sizeof "declined");

  scrub_drop_Report(&report);
  scrub_drop_Schema(&schema.ok);
}
