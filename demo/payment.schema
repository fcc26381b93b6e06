// What a banking app records when a payment fails.
little_endian;
root Failure;

struct Card {
  replaceable number: digits[16];
  secret code: digits[3];
}

union Method {
  1 => card: Card;
  2 => replaceable sort_code: digits[6];
}

struct Failure {
  public status: u16;
  public kind: u8;
  public step_count: u8;
  replaceable payer: text[20];
  method: Method by kind;
  secret cents: u32;
  public reason: offset u16 -> text;
  steps: offset u16 -> Step[step_count];
}

struct Step {
  public milliseconds: u32;
  replaceable account_holder: offset u16 -> text;
}
