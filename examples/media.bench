# A two-core media box with vector, predicate and matrix registers.
cores 2
quantum 100

bank vec 32 x 512
bank pred 16 x 64
bank tile 8 x 8192

# Uses the vector and predicate banks in every turn.
task encoder on 0
  repeat 1000
    write vec all
    write pred 0-3
    work 90
    read vec all
    yield
  end
end

# Sets its coefficients once, and then only reads them.
task equalizer on 0
  write vec 0-7 0x3f8000003f800000
  repeat 1000
    read vec 0-7
    work 20
    yield
  end
end

# Never touches a bank.
task shell on 1
  work 150000
end

# Has the matrix bank to itself.
task classifier on 1
  repeat 500
    read tile all
    write tile 0-3
    work 150
  end
end

# Is passed from core to core with its work unfinished.
task thumbnails on 1
  repeat 200
    write vec 0-15
    move 0
    read vec 0-15
    write vec 16
    move 1
    read vec all
  end
end
