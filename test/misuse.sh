#!/bin/sh
# Each of these mistakes has to be stopped, either by the compiler or by a panic at the call.
set -e
mkdir -p tmp/misuse

# Takes a name, the message that's expected, and the lines that make the mistake.
expect_stopped() {
  cat > "tmp/misuse/$1.stet" <<END
import arenas { Arenas }

fn main() {
  var pool = Arenas()
  a = pool.open()
  b = pool.open()
  parent = pool.store(a, "parent", link_count: 1)
  child = pool.store(b, "child")
  Console.print("{parent.size()} {child.size()}")
  $3
  pool.release(a)
}
END
  if (stet build "tmp/misuse/$1.stet" --dev -o "tmp/misuse/$1" && "tmp/misuse/$1") \
    > "tmp/misuse/$1.log" 2>&1; then
    echo "$1 wasn't stopped"
    exit 1
  fi

  if ! grep -q "$2" "tmp/misuse/$1.log"; then
    echo "$1 was stopped for another reason:"
    cat "tmp/misuse/$1.log"
    exit 1
  fi
}

# A `require` fails at the line that has the mistake.
unmet='Requires at .*\.stet:10'

expect_stopped never_released 'not-finished' ''
expect_stopped released_twice 'use-after-move' 'pool.release(b); pool.release(b)'
expect_stopped read_after_release "$unmet" 'pool.release(b); Console.print("{pool.bytes(child)[0]}")'
expect_stopped adopt_after_release "$unmet" 'pool.release(b); _ = pool.adopt(a, child, 0)'
expect_stopped adopt_unweighed_after_release "$unmet" \
  'pool.release(b); _ = pool.adopt_unweighed(a, child, 0)'
expect_stopped try_adopt_after_release "$unmet" \
  'pool.release(b); _ = pool.try_adopt(a, child, 0) catch _ {}'
expect_stopped try_adopt_unweighed_after_release "$unmet" \
  'pool.release(b); _ = pool.try_adopt_unweighed(a, child, 0) catch _ {}'
expect_stopped link_across_groups 'adopt the child first' 'pool.link(parent, 0, child); pool.release(b)'
expect_stopped link_after_release "$unmet" 'pool.release(b); pool.link(parent, 0, child)'
expect_stopped link_out_of_range "$unmet" 'pool.link(parent, 1, parent); pool.release(b)'
expect_stopped unlink_out_of_range "$unmet" 'pool.unlink(parent, 1); pool.release(b)'
expect_stopped child_out_of_range "$unmet" '_ = pool.child(parent, 1); pool.release(b)'
expect_stopped negative_size "$unmet" '_ = pool.try_allocate(a, child.size() - 6) catch _ {}; pool.release(b)'
expect_stopped impossible_size 'no machine' '_ = pool.try_allocate(a, 1 << 47) catch _ {}; pool.release(b)'
expect_stopped weigh_after_release "$unmet" 'pool.release(b); _ = pool.weigh(a, child)'
expect_stopped read_after_reuse "$unmet" \
  'pool.release(b); c = pool.open(); _ = pool.store(c, "other"); _ = pool.bytes(child)[0]; pool.release(c)'
expect_stopped read_from_another_pool "$unmet" \
  'var other = Arenas(); c = other.open(); _ = pool.bytes(other.store(c, "x"))[0]; other.release(c); pool.release(b)'
expect_stopped release_to_another_pool "$unmet" \
  'var other = Arenas(); c = other.open(); pool.release(other.hold(c)); other.release(c); pool.release(b)'
expect_stopped never_released_after_reset 'not-finished' 'var c = take b; _ = pool.reset(edit c)'
expect_stopped reset_in_another_pool "$unmet" \
  'var other = Arenas(); var c = other.open(); _ = pool.reset(edit c); other.release(c); pool.release(b)'
expect_stopped read_after_reset "$unmet" \
  'var c = take b; _ = pool.reset(edit c); _ = pool.store(c, "other"); _ = pool.bytes(child)[0]; pool.release(c)'

# A plain call panics where its `try_` form would fail. This leaves `a` no room for another chunk.
full='pool.set_budget(a, 256) catch _ { panic("not set") }'
over='over its budget'

expect_stopped fuse_over_budget "$over" "$full; pool.fuse(a, b); pool.release(b)"
expect_stopped allocate_over_budget "$over" "$full; _ = pool.allocate(a, 0, 15); pool.release(b)"
expect_stopped store_over_budget "$over" "$full; _ = pool.store(a, [0; 235]); pool.release(b)"
expect_stopped adopt_over_budget "$over" \
  "$full; large = pool.allocate(b, 235); _ = pool.adopt(a, large, 4096); pool.release(b)"
expect_stopped adopt_unweighed_over_budget "$over" \
  "$full; large = pool.allocate(b, 235); _ = pool.adopt_unweighed(a, large, 4096); pool.release(b)"
