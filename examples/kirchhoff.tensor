# A Saint Venant-Kirchhoff material: the Kirchhoff stress and the material tangent.
input  lambda, mu, half
input  F[3,3]
output tau[3,3] symmetric
output tangent[3,3,3,3] symmetric(ijkl = jikl = ijlk = klij)

E[i,j] = half * (F[k,i] * F[k,j] - delta[i,j])
S[i,j] = lambda * E[k,k] * delta[i,j] + 2 * mu * E[i,j]
tau[i,j] = F[i,a] * S[a,b] * F[j,b]
tangent[i,j,k,l] = lambda * delta[i,j] * delta[k,l]
                 + mu * delta[i,k] * delta[j,l] + mu * delta[i,l] * delta[j,k]
