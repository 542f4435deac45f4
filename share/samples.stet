// Makes up firmware, for trying the server and for tests. It links a program of random functions,
// and works out their addresses without any of the code that predicts them.
import random
import ./addresses { FieldKind }

const base = 0xfe00_0000
const device_registers = 0xfd00_0000
const alignment = 4

// With these limits, an image and its map are always small enough to publish.
pub type FunctionCount = Int where 1 <= it <= 100_000
pub type Version = Int where 1 <= it <= 1_000

pub data Sample { image: List<u8>, map: Text }

// A callee is named by its position in `Program.functions`, which never changes.
type Instruction =
  | work(u32)
  | call(callee: Size)
  | load_address(callee: Size)
  | load_register(number: u8)
  | repeat_previous
  | restart

data Function { name: Text, instructions: List<Instruction> }

// `order` has the functions in the order that they're linked.
data Program { functions: List<Function>, order: List<Size> }

// Each version is the one before it with a few small edits.
pub fn make(function_count: FunctionCount, version: Version) -> Sample {
  var rng = random.new(function_count), program = Program { functions: [], order: [] }
  for id in 0..function_count {
    program.functions.push(new_function(edit rng, "task_{id}", function_count))
    program.order.push(id)
  }

  for number in 2..=version { program.revise(edit rng, number) }

  program.link()
}

fn new_function(edit rng: random.Rng, name: Str, function_count: Size) -> Function {
  var instructions = List<Instruction>()
  for _ in 0..8 + rng.below(100) { instructions.push(new_instruction(edit rng, function_count)) }
  Function { name, instructions }
}

fn new_instruction(edit rng: random.Rng, function_count: Size) -> Instruction {
  match rng.below(40) {
    0..=3 => :call(rng.below(function_count))
    4..=5 => :load_address(rng.below(function_count))
    6 => :load_register(u8(rng.below(256)))
    7..=8 => :repeat_previous
    9 => :restart
    else => :work(u32(rng.below(1 << 32)))
  }
}

// Adds a few instructions to one function, renames a second, moves a third and adds a fourth.
fn Program.revise(edit self, edit rng: random.Rng, version: Int) {
  count = @functions.size
  edit instructions = @functions[rng.below(count)].instructions
  for _ in 0..3 {
    instructions.insert(rng.below(instructions.size), new_instruction(edit rng, count))
  }

  @functions[rng.below(count)].name = "renamed_in_{version}"

  moved = @order.remove(rng.below(count))
  @order.insert(rng.below(count), moved)

  @functions.push(new_function(edit rng, "added_in_{version}", count))
  @order.insert(rng.below(count), count)
}

// The image has the functions, and then a table of pointers to every eighth one.
fn Program.link(self) -> Sample {
  // An instruction's size doesn't depend on its target, so a first pass finds the functions.
  var starts = List.filled(@functions.size, 0), sample = Sample { image: [], map: "" }
  for _ in 0..2 {
    sample = Sample { image: [], map: "base 0x{base.hex(8)}\n" }
    for id in @order {
      starts[id] = sample.image.size
      sample.add_function(@functions[id], starts)
    }
  }

  for id in 0..starts.size by 8 { sample.add_field([], :abs64, base + starts[id]) }

  sample
}

fn Sample.add_function(edit self, function: Function, starts: [Int]) {
  start = @image.size
  var previous = start
  for instruction in function.instructions {
    at = @image.size
    match instruction {
      :work(bits) => @image.put_le32(bits)
      :call(callee) => @add_field([0xe8], :rel32, starts[callee] - (at + 5))
      :load_address(callee) => @add_field([0xb8], :abs32, base + starts[callee])
      :load_register(number) => @add_field([0xa1], :abs32, device_registers + 4 * Int(number))
      :repeat_previous => @add_field([0x75], :rel8, previous - (at + 2))
      :restart => @add_field([0x66, 0xe9], :rel16, start - (at + 4))
    }

    previous = at
  }

  @map.add("function {function.name} {start} {@image.size - start}\n")
  @image.grow_to(@image.size.round_up(alignment), 0xcc)
}

// A negative value is written in two's complement.
fn Sample.add_field(edit self, opcode: [u8], kind: FieldKind, value: Int) {
  @image.extend(opcode)
  @map.add("{kind.name} {@image.size}\n")
  @image.extend(u64.wrap(value).le_bytes()[..kind.width])
}
