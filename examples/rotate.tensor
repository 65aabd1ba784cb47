# Rotates a stiffness tensor from the material's axes into the global ones.
input  Q[3,3]
input  C[3,3,3,3] symmetric(ijkl = jikl = ijlk = klij)
output rotated[3,3,3,3] symmetric(ijkl = jikl = ijlk = klij)

rotated[i,j,k,l] = Q[i,a] * Q[j,b] * Q[k,c] * Q[l,d] * C[a,b,c,d]
