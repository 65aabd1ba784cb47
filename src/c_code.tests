import ./check
import ./helpers { compiled, planned }
import ./short_laws { code_for, insists_on_floating_point, scalar_steps }

fn printed(source: Str) -> Text { function(planned(check.check(source)), "f") }

test "a symmetric product is printed in full" {
  expect printed("input F[2,2]\noutput C[2,2] symmetric\nC[i,j] = F[k,i] * F[k,j]") == """
    #ifndef SCALAR
    #define SCALAR double
    #endif

    void f(
      const SCALAR F[4],
      SCALAR C[3]
    ) \{
      static const int entries1[3][2] = \{
        \{0,0}, \{0,1}, \{1,1},
      };
      static const int slot2[4] = \{
        0, 1, 1, 2,
      };
      SCALAR total;

      // C[i,j] = F[k,i] * F[k,j]
      for (int n1 = 0; n1 < 3; n1++) \{
        const int i = entries1[n1][0], j = entries1[n1][1];
        total = 0;
        for (int k = 0; k < 2; k++) \{
          total += F[2*k + i] * F[2*k + j];
        }
        C[slot2[2*i + j]] = total;
      }
    }

    """
}

test "names that would clash in C are changed" {
  code = printed("input k[2], int[2], unused\noutput total\ntotal = k[k] * int[k]")
  expect code.contains("total_ += k[k_] * int_[k_];") and code.contains("*total = total_;")
  expect code.contains("(void)unused;")
}

test "a value that no output needs isn't worked out" {
  expect not printed("input a\noutput x\nspare = a * a\nx = a").contains("spare")
}

test "a fraction is printed as a floating constant, and rules out an integer SCALAR" {
  expect code_for("0.1 * a").contains("  t1 = 0.1;\n")
  expect code_for("1e20 * a").contains("  t1 = 100000000000000000000.0;\n")
  expect insists_on_floating_point("0.5 * a") and not insists_on_floating_point("2.0 * a")
}

test "a number outside a float's normal range rules out a float SCALAR" {
  reason = "? 1 : -1]);  // SCALAR has to be double: 1e-40 is outside a float's normal range.\n"
  expect code_for(each("max(a, 1e-40)", "a / 1e-40", "1e-20 * a / 1e20")).contains(reason)
  expect not code_for("1e-40 * a * 1e20 + b / 1e38").contains("has to be double")
}

test "a number that divides is printed as it's written, whatever its reciprocal is" {
  expect code_for("a / 0.1").contains("t1 = a / (SCALAR)0.1;")
  expect code_for("a / 1e20").contains("t2 = a / (SCALAR)100000000000000000000.0;")
  expect scalar_steps("a / (2 / 3)") == ["t2 = a / (2/3)", "x = t2"]
}

test "code with a call includes math.h, and no name hides a function that it calls" {
  code = compiled(
    "input exp, log, u[2]\noutput fabs\nfabs = abs(exp(exp) * u[exp] * u[exp]) * log",
    :code,
  )
  expect code.contains("#include <math.h>\n") and code.contains("has to be float")
  expect code.contains("t1 = exp(exp_);") and code.contains("u[exp__] * u[exp__]")
  expect code.contains("t4 = fabs(t2);") and code.contains("*fabs_ = t4 * log;")
  expect code.contains("// Divisions:       0\n// Function calls:  2\n")
  expect not code_for("a / b").contains("#include")
}

expect can_name_function("hooke_3d")
  and not ["", "3d", "a b", "for"].any(name => can_name_function(name))
