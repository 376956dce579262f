bank vec 32 x 512    # 32 registers of 512 bits, which is 2,048 bytes

task filter
  repeat 10
    write vec all    # gives every register a new value
    yield            # lets the other task run
    read vec all
  end
end

task shell           # never uses the bank
  repeat 10
    yield
  end
end
