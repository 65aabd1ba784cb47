# A compressible neo-Hookean rubber.
input mu, K, F[3,3]
output sigma[3,3] symmetric, energy
bbar[i,j] = pow(det(F), -2/3) * F[i,k] * F[j,k]
sigma[i,j] = mu * (bbar[i,j] - bbar[k,k] * delta[i,j] / 3) / det(F)
           + K * log(det(F)) / det(F) * delta[i,j]
energy = mu/2 * (bbar[k,k] - 3) + 0.5 * K * log(det(F)) * log(det(F))
