import ./check
import ./plan

fn compiled(source: Str) -> Text { function(plan.plan(check.check(source)), "f") }

test "a symmetric product is printed in full" {
  expect compiled("input F[2,2]\noutput C[2,2] symmetric\nC[i,j] = F[k,i] * F[k,j]") == """
    #ifndef SCALAR
    #define SCALAR double
    #endif

    void f(
      const SCALAR F[4],
      SCALAR C[3]
    ) \{
      static const int entries1[3][2] = \{
        \{0,0}, \{0,1}, \{1,1},
      };
      static const int slot2[4] = \{
        0, 1, 1, 2,
      };
      SCALAR total;

      // C[i,j] = F[k,i] * F[k,j]
      for (int n1 = 0; n1 < 3; n1++) \{
        const int i = entries1[n1][0], j = entries1[n1][1];
        total = 0;
        for (int k = 0; k < 2; k++) \{
          total += F[2*k + i] * F[2*k + j];
        }
        C[slot2[2*i + j]] = total;
      }
    }

    """
}

test "names that would clash in C are changed" {
  code = compiled("input k[2], int[2], unused\noutput total\ntotal = k[k] * int[k]")
  expect code.contains("total_ += k[k_] * int_[k_];") and code.contains("*total = total_;")
  expect code.contains("(void)unused;")
}

test "a value that no output needs isn't worked out" {
  expect not compiled("input a\noutput x\nspare = a * a\nx = a").contains("spare")
}

expect can_name_function("hooke_3d")
  and not ["", "3d", "a b", "for"].any(name => can_name_function(name))
