// Gives the optimized library an allocator that counts, and checks the most that a call holds at
// one time. tests/memory.tests tries more kinds of message, but can't see when a block is freed.

#include "scrub.h"
#include <assert.h>
#include <stdlib.h>
#include <string.h>

enum { size = 1 << 20, fixed_allowance = 4096 };

typedef union { size_t size; max_align_t alignment; } Header;
static size_t held, peak;

static void *allocate(size_t bytes) {
  Header *header = calloc(1, sizeof(Header) + bytes);
  assert(header);
  header->size = bytes;
  held += bytes;
  if (held > peak) peak = held;
  return header + 1;
}

static void release(void *block) {
  if (!block) return;
  Header *header = (Header *)block - 1;
  held -= header->size;
  free(header);
}

// This always moves the block, which is the worst that an allocator can do.
static void *resize(void *block, size_t bytes) {
  void *moved = allocate(bytes);
  if (block) {
    size_t before = ((Header *)block - 1)->size;
    memcpy(moved, block, before < bytes ? before : bytes);
    release(block);
  }

  return moved;
}

// The schema is little-endian, and its root is A.
static scrub_Schema parse(const char *declarations) {
  char text[256] = "little_endian; root A;";
  assert(strlen(text) + strlen(declarations) < sizeof text);
  strcat(text, declarations);
  scrub_SchemaOrParseError schema = scrub_Schema_parse((scrub_Str){text, strlen(text)});
  assert(schema.kind == scrub_SchemaOrParseError_ok);
  return schema.ok;
}

static uint32_t original[size / 4];
static uint8_t message[size];

// Scrubs a copy of the original, and checks that the call keeps within its budget.
static scrub_Report measured(const scrub_Schema *schema, uint64_t budget) {
  memcpy(message, original, size);
  size_t before = peak = held;
  scrub_U8Array16 key = {{0}};
  scrub_Report report =
    scrub_Schema_scrub_within(schema, (scrub_MutableBytes){message, size}, &key, budget);
  size_t taken = peak - before;
  assert(taken <= size + fixed_allowance || taken - size - fixed_allowance <= budget);
  return report;
}

static void check_faults_that_may_not_fit(void) {
  scrub_Schema schema = parse(
    "struct P { public p: offset u32 -> u8; } struct A { public n: u32; p: P[n]; }");
  memset(original, 0xff, size);
  original[0] = 262143;

  scrub_Report report = measured(&schema, 65536);
  assert(report.tally.broken == size && report.classes.size == size && report.faults.size == 1);
  for (int i = 0; i < size; i++) {
    assert(message[i] == 0 && report.classes.data[i] == scrub_Class_broken);
  }

  scrub_Fault fault = report.faults.data[0];
  assert(fault.field.size == 1 && fault.field.data[0] == 'A');
  assert(fault.at == 0 && fault.problem == scrub_Problem_over_budget);
  scrub_drop_Report(&report);

  const uint64_t ample[] = {1 << 30, UINT64_MAX};
  for (int i = 0; i < 2; i++) {
    report = measured(&schema, ample[i]);
    assert(report.tally.kept == 4 && report.tally.broken == size - 4);
    assert(report.faults.size == 262143);
    scrub_drop_Report(&report);
  }

  scrub_drop_Schema(&schema);
}

// Closes in on the least budget that the original fits, and checks each call on the way.
static void check_budgets(const char *declarations) {
  scrub_Schema schema = parse(declarations);
  const uint64_t ample = 1 << 26;
  uint64_t low = 0, high = ample;
  while (high - low > 1024) {
    uint64_t budget = (low + high) / 2;
    scrub_Report report = measured(&schema, budget);
    bool fits = report.faults.size == 0 || report.faults.data[0].problem != scrub_Problem_over_budget;
    if (fits) high = budget; else low = budget;
    scrub_drop_Report(&report);
  }

  assert(high < ample);
  scrub_drop_Schema(&schema);
}

// The count is of one more entry than arrived, and the last of them is only a piece.
static void check_full_size(void) {
  scrub_Schema schema = parse(
    "struct E { public code: u32; secret pin: u32; } struct A { public n: u32; e: E[n]; }");
  memset(message, 7, size);
  uint32_t count = size / 8;
  memcpy(message, &count, sizeof count);

  size_t before = peak = held;
  scrub_U8Array16 key = {{0}};
  const uint64_t budget = 2 * size;
  scrub_MutableBytes bytes = {message, size};
  scrub_Report report = scrub_Schema_scrub_partial(&schema, bytes, &key, budget, UINT64_MAX);
  assert(peak - before <= size + fixed_allowance + budget);

  memcpy(&count, message, sizeof count);
  assert(count == size / 8 - 1 && report.classes.data[0] == scrub_Class_lowered);
  assert(report.tally.lowered == 4 && report.tally.kept == 4 * count);
  assert(report.tally.unreachable == 4);
  assert(report.faults.size == 1 && report.faults.data[0].problem == scrub_Problem_shortened);
  scrub_drop_Report(&report);
  scrub_drop_Schema(&schema);
}

int main(void) {
  static const scrub_Allocator counting = {allocate, allocate, resize, release};
  scrub_use_allocator(&counting);
  assert(scrub_default_budget == 67108864);

  check_faults_that_may_not_fit();
  check_full_size();

  // The rest have offsets that lead all over the message. A list of 32,769 has just doubled.
  srand(1);
  for (int i = 0; i < size / 4; i++) original[i] = 4 * (rand() % (size / 4));
  check_budgets("struct P { public p: offset u32 -> u8; } struct A { p: P[32769]; }");
  check_budgets("struct P { replaceable p: offset u32 -> bytes[6]; } struct A { p: P[32769]; }");
  check_budgets(
    "struct Q { public q: bytes[512]; }"
    "struct P { p: offset u32 -> Q; } struct A { p: P[32769]; }");
  check_budgets(
    "union U { 1 => secret s: u8; }"
    "struct P { public tag: u8; u: U by tag; } struct A { p: P[32769]; }");
  assert(held == 0);
}
