# Anisotropic linear elasticity.
input  C[3,3,3,3] symmetric(ijkl = jikl = ijlk = klij)
input  strain[3,3] symmetric
output stress[3,3] symmetric

stress[i,j] = C[i,j,k,l] * strain[k,l]
