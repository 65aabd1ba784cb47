// The names of the functions in C99's standard library. A macro that's called like a function, such
// as isnan or assert, counts as one.

// These are in math.h and complex.h. Each also has a form for float and one for long double.
const numerical = """
  acos acosh asin asinh atan atan2 atanh cbrt ceil copysign cos cosh erf erfc exp exp2 expm1 fabs
  fdim floor fma fmax fmin fmod frexp hypot ilogb ldexp lgamma llrint llround log log10 log1p log2
  logb lrint lround modf nan nearbyint nextafter nexttoward pow remainder remquo rint round scalbln
  scalbn sin sinh sqrt tan tanh tgamma trunc

  cabs cacos cacosh carg casin casinh catan catanh ccos ccosh cexp cimag clog conj cpow cproj creal
  csin csinh csqrt ctan ctanh
  """

// There's a paragraph for each of the larger headers, and a last one for the rest.
const others = """
  isalnum isalpha isblank iscntrl isdigit isgraph islower isprint ispunct isspace isupper isxdigit
  tolower toupper

  feclearexcept fegetenv fegetexceptflag fegetround feholdexcept feraiseexcept fesetenv
  fesetexceptflag fesetround fetestexcept feupdateenv

  fpclassify isfinite isgreater isgreaterequal isinf isless islessequal islessgreater isnan isnormal
  isunordered signbit

  clearerr fclose feof ferror fflush fgetc fgetpos fgets fopen fprintf fputc fputs fread freopen
  fscanf fseek fsetpos ftell fwrite getc getchar gets perror printf putc putchar puts remove rename
  rewind scanf setbuf setvbuf snprintf sprintf sscanf tmpfile tmpnam ungetc vfprintf vfscanf vprintf
  vscanf vsnprintf vsprintf vsscanf

  _Exit abort abs atexit atof atoi atol atoll bsearch calloc div exit free getenv labs ldiv llabs
  lldiv malloc mblen mbstowcs mbtowc qsort rand realloc srand strtod strtof strtol strtold strtoll
  strtoul strtoull system wcstombs wctomb

  memchr memcmp memcpy memmove memset strcat strchr strcmp strcoll strcpy strcspn strerror strlen
  strncat strncmp strncpy strpbrk strrchr strspn strstr strtok strxfrm

  asctime clock ctime difftime gmtime localtime mktime strftime time

  btowc fgetwc fgetws fputwc fputws fwide fwprintf fwscanf getwc getwchar mbrlen mbrtowc mbsinit
  mbsrtowcs putwc putwchar swprintf swscanf ungetwc vfwprintf vfwscanf vswprintf vswscanf vwprintf
  vwscanf wcrtomb wcscat wcschr wcscmp wcscoll wcscpy wcscspn wcsftime wcslen wcsncat wcsncmp
  wcsncpy wcspbrk wcsrchr wcsrtombs wcsspn wcsstr wcstod wcstof wcstok wcstol wcstold wcstoll
  wcstoul wcstoull wcsxfrm wctob wmemchr wmemcmp wmemcpy wmemmove wmemset wprintf wscanf

  iswalnum iswalpha iswblank iswcntrl iswctype iswdigit iswgraph iswlower iswprint iswpunct iswspace
  iswupper iswxdigit towctrans towlower towupper wctrans wctype

  assert imaxabs imaxdiv localeconv longjmp offsetof raise setjmp setlocale signal strtoimax
  strtoumax va_arg va_copy va_end va_start wcstoimax wcstoumax
  """

pub fn has_function(name: Str) -> Bool {
  others.words().has(name)
    or numerical.words().any(base => name.strip_prefix(base) is some("" | "f" | "l"))
}

// What else math.h defines, in C99 or in the POSIX mode that compilers start in.
pub const math_constants_and_types: Set<Text> = Set.of(
  """
    FP_FAST_FMA FP_FAST_FMAF FP_FAST_FMAL FP_ILOGB0 FP_ILOGBNAN FP_INFINITE FP_NAN FP_NORMAL
    FP_SUBNORMAL FP_ZERO HUGE_VAL HUGE_VALF HUGE_VALL INFINITY MATH_ERREXCEPT MATH_ERRNO NAN
    double_t float_t math_errhandling

    MAXFLOAT M_1_PI M_2_PI M_2_SQRTPI M_E M_LN10 M_LN2 M_LOG10E M_LOG2E M_PI M_PI_2 M_PI_4 M_SQRT1_2
    M_SQRT2
    """.words()
    .map(word => Text(word))
)
